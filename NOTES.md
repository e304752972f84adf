# Notes

## Open questions
None.

## Rules that must always hold
1. Nobody is committed to buying unless the sale that funds it is committed for the same day.
2. Each household's money in and out balances to the penny.
3. Changing a price or date cancels the permissions that relied on it.
4. Nobody is committed without their own permission, still in time, for exactly those terms.
5. Nobody is committed to a move that they can't pay for, or to a day that they can't make.
6. Once a chain is committed, nothing in it changes.
7. A conveyancer who neither leads a chain nor acts in it can't see or change it.
8. A chain is committed only at the version that its `COMMIT` quotes.
9. After an unknown command or a refused `REVOKE`, nothing is entered in a chain or committed on that connection until `NEW` or `OPEN` succeeds.
10. No chain becomes committed at or after 17:00 London time on its moving day.
11. No reply depends on the savings, offer or debts of a household that the caller doesn't act for, beyond whether its funds are ready on a day and that its entries changed.
12. Until it's dropped, a household's details are changed only by its conveyancer, and it's committed only on a permission given by the one who then acts for it.
13. Copying changes nothing in the original, and afterwards no change to either chain affects the other.
14. No permission or commitment carries over to a copy.
15. Nothing in a new copy, or said about it, depends on the savings, offer or debts of a household that the caller didn't act for.
16. Once a withdrawal is accepted, that household is committed only on a permission that quotes a version from the withdrawal on.
17. A name that `CHAINS` lists means that chain and no other, in `OPEN` and `DISCARD`, whoever is in `TOKENS`.

## Other rules
- A chain's creator is its lead. After `NEW` or `COPY`, it acts for each household until `ASSIGN` hands it to another conveyancer. Whoever acts for a household records its permission. Households don't sign in.
- `ASSIGN` raises the version and cancels just that household's permission, and handing it back restores nothing. Naming its present conveyancer changes nothing. A dropped household's assignment goes with it.
- The lead can't take a household back, even from a firm that has left `TOKENS` or was named by mistake. It has to drop the household and its sales, and enter them again.
- A well-formed command that isn't the caller's to give gets `ERR denied` before any other refusal, even a `DROP SALE` or `DROP HOUSEHOLD` of one that isn't there. A `SALE` whose deposit is over its price isn't well formed. After `ERR denied`, `ASSIGN` is refused for a committed chain, then for the household, and then for the conveyancer.
- Whoever ceases to act in another's chain gets `ERR missing` at once, in the same words whether or not the chain still exists. If they're given a household in it again, a connection that still has it open carries on.
- Savings, offers and debts are private to the household's conveyancer. Anyone else in the chain learns only whether its "funds aren't ready" on a day, and `TRACE` shows them its deposit as though its savings were ample.
- A conveyancer's name is spelled as in `TOKENS`, spaces included. In `ASSIGN` it may be typed in another case, unless that could mean two of them. One that has left `TOKENS` keeps its chains and households, and one that's respelled there is another firm.
- The lead may also write its own chain as `lead/chain`, but replies give the bare name. `SHOW` lists `ASSIGN` lines in the order of the households.
- The law and calendar are those of England and Wales: pounds, London time, its bank holidays, and a deposit that a seller may pass up the chain.
- Households can't swap homes, or buy two.
- A workable day is a weekday, from today on, that isn't a regular bank holiday. One-off holidays aren't known, so leave them out of `DATES`.
- The 17:00 cut-off changes no version, cancels no permission, and does nothing to a committed chain, whose `STATUS` gives no holdup. `CHECK` and `DAYS` still apply it there. A permission's time limit and `DISCARD` go by the end of moving day. A day before today reads "the day has passed".
- `DAYS` searches 366 days, from `from` or today (tomorrow, from 17:00), whichever is later.
- A household with no `DATES` can't move on any day.
- A chain has to be all in one piece, with at least one sale. A household that's in no sale holds it up.
- A deposit is paid first from the deposits that the buyer receives, and then from savings. A mortgage can't pay it.
- A hole in a deposit is passed up the chain after any real money that came with it. The next buyer's savings don't fill it.
- An offer is drawn in full, and only by a household that buys. One for more than the price holds the chain up.
- `STATEMENT` and `TRACE` count an offer that will have expired, with a warning. It stops `EXCHANGE` and `COMMIT`.
- Every debt is paid on moving day. No fee or tax is worked out for you.
- `PRICE` keeps the deposit unless it's given a new one.
- A price change cancels just its buyer's and seller's permissions. The whole chain's money is checked again when it commits.
- Any change to a household's savings, offer, debts or dates cancels its permission, even a change for the better. Changing something back restores nothing, and entering the same value again cancels nothing.
- A permission ends at the instant that it expires, by the server's clock, and can't run past the end of moving day. A new one replaces the old. One that expires and then has its terms changed reads "cancelled by a change".
- A well-formed `COPY` gets `ERR missing` if no chain is open, and then `ERR exists` or `ERR full` as `NEW` does. Every household in a copy reads "no permission", even one whose permission had been cancelled or had expired.
- A new chain or a copy begins at version 0, or just above the highest version that its lead has discarded. So a discarded chain's statement can't permit one that takes its name.
- The last permission doesn't commit the chain. Only `COMMIT` does.
- A well-formed `COMMIT` gets `ERR stage` if the chain is committed or isn't in exchange mode, or else `ERR stale`, naming the latest version, if it quotes any other. Only then are holdups considered.
- With no workable day, the closest is the one that most households can make, then the one with the fewest holdups that the caller sees, and then the earliest.
- A well-formed `REVOKE` is refused as `PERMIT` is: `ERR denied`, then `ERR stage` if the chain is committed or drafting, and then `ERR missing` for the household.
- `ERR unknown` names the chain that it closed, if one was open, as `lead/chain` if it's another's. A second `LOGIN` is an unknown command, and a blank line isn't.
- The connection closes after a failed sign-in, `ERR down`, a line of over 4,096 bytes, or an hour's silence (a minute's, before sign-in). Any byte breaks the silence.
- Commands and names, apart from the lead in `lead/chain`, may be typed in either case. A name is 1 to 64 of a-z, 0-9 and `-`.
- A conveyancer may lead 1,000 chains and act in any number, a chain may have 50 households, and a household 20 debts. No amount that's entered may be over a billion pounds.
