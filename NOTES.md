# Notes

## Open questions
None.

## Rules that must always hold
1. Nobody is committed to buying unless the sale that funds it is committed for the same day.
2. Each household's money in and out balances to the penny.
3. Changing a price or date cancels the permissions that relied on it.
4. Nobody is committed without their own permission, still in time, for exactly those terms, and given by the conveyancer who then acts for them. Once a withdrawal is accepted, that permission has to quote a version from the withdrawal on.
5. Nobody is committed to a move that they can't pay for, or to a day that they can't make.
6. A chain is committed only at the version that its `COMMIT` quotes, and never at or after 17:00 London time on its moving day.
7. Once a chain is committed, nothing in it changes.
8. A conveyancer who neither leads a chain nor acts in it can't see or change it.
9. Until it's dropped, a household's details are changed only by its conveyancer.
10. No reply depends on the savings, offer or debts of a household that the caller doesn't act for, beyond whether its funds are ready on a day and that its entries changed. A new copy, and what's said about it, doesn't depend on them at all.
11. A copy has no tie to its original. No permission or commitment carries over, and neither the copying nor a later change to one chain affects the other.
12. After an unknown command or a refused `REVOKE`, nothing is entered in a chain or committed on that connection until `NEW` or `OPEN` succeeds.
13. A name that `CHAINS` lists means that chain and no other, in `OPEN` and `DISCARD`, whoever is in `TOKENS`.

## Other rules

### Households and money
- The law and calendar are those of England and Wales: pounds, London time, its bank holidays, and a deposit that a seller may pass up the chain.
- A chain can move only if it's all in one piece, with at least one sale. A household that's in no sale holds it up.
- A deposit is paid first from the deposits that the buyer receives, and then from savings. A mortgage can't pay it. A hole in one is passed up the chain after any real money that came with it, and the next buyer's savings don't fill it.
- An offer is drawn in full, and only by a household that buys. One that's for more than the price, or will have expired, holds the chain up, though `STATEMENT` and `TRACE` still count it.
- No fee or tax is worked out for you.
- `PRICE` keeps the deposit unless it's given a new one.
- A chain may have 50 households, and a household 20 debts. No amount that's entered may be over a billion pounds.

### Days
- A workable day is a weekday, from today on, that isn't a regular bank holiday. One-off holidays aren't known, so leave them out of `DATES`. A household with no `DATES` can't move on any day.
- `DAYS` searches 366 days, from `from` or the earliest day that it may list, whichever is later. With no workable day, the closest is the one that most households can make, then the one with the fewest holdups that the caller sees, and then the earliest.
- `CHECK` and `DAYS` go by the clock even in a committed chain, but its `STATUS` gives no holdup.

### Permissions and versions
- Households don't sign in. Whoever acts for one records its permission.
- A change cancels a permission even if it's for the better, and changing it back restores nothing. Entering the same value again, or naming a household's present conveyancer, changes nothing. Any other `ASSIGN` raises the version.
- A permission ends at the instant that it expires, by the server's clock, and can't run past the end of moving day. A new one replaces the old. One that expires and then has its terms changed reads "cancelled by a change". In a copy, every household reads "no permission".
- A new chain or a copy begins at version 0, or just above the highest version that its lead has discarded.

### Firms and names
- Commands and names, apart from the lead in `lead/chain`, may be typed in either case. A name is 1 to 64 of a-z, 0-9 and `-`.
- A conveyancer's name is spelled as in `TOKENS`, spaces included. In `ASSIGN` it may be typed in another case, unless that could mean two of them.
- A firm that has left `TOKENS` keeps its chains and households, so the lead can't take those back. One that's respelled there is another firm.
- A conveyancer may act in any number of chains. Whoever ceases to act in another's gets `ERR missing` at once, in the same words whether or not the chain still exists. If they're given a household in it again, a connection that still has it open carries on.
- The lead may also write its own chain as `lead/chain`, but replies give the bare name. `SHOW` lists `ASSIGN` lines in the order of the households.

### Which refusal comes first
- A malformed command is refused for that, and a `SALE` whose deposit is over its price is malformed. Next comes `ERR denied`, even for a `DROP SALE` or `DROP HOUSEHOLD` of one that isn't there.
- `ASSIGN` is then refused for a committed chain, then for the household, and then for the conveyancer.
- `PERMIT`, `REVOKE` and `COMMIT` then get `ERR stage` if the chain is committed or drafting. After that, the first two get `ERR missing` for the household. `COMMIT` gets `ERR stale`, naming the latest version, before holdups are considered.
- `COPY` gets `ERR missing` if no chain is open, and then `ERR exists` or `ERR full` as `NEW` does.

### Connections
- `ERR unknown` names the chain that it closed, if one was open, as `lead/chain` if it's another's. A second `LOGIN` is an unknown command, and a blank line isn't.
- The connection closes after a failed sign-in, `ERR down`, a line of over 4,096 bytes, or an hour's silence (a minute's, before sign-in). Any byte breaks the silence.
