# Notes

## Open questions
- **Should a refused `REVOKE` stop a `COMMIT` that's pasted behind it?** Taken to be no, since only an unknown command or a refused `NEW` or `OPEN` closes the chain. Permissions don't change the version, so after `REVOKE anne` for Ann, `COMMIT 12` binds her. The other way is for a refused `REVOKE` to close the chain too.
- **Do `CHECK` and `DAYS` apply the cut-off to a committed chain?** Taken to be yes, as they do for a day that has passed, since they ask about a day and not about the commitment. Its `STATUS` gives no holdup. The other way is for them to go on calling its moving day workable until midnight.

## Rules that must always hold
1. Nobody is committed to buying unless the sale that funds it is committed for the same day.
2. Each household's money in and out balances to the penny.
3. Changing a price or date cancels the permissions that relied on it.
4. Nobody is committed without their own permission, still in time, for exactly those terms.
5. Nobody is committed to a move that they can't pay for, or to a day that they can't make.
6. Once a chain is committed, nothing in it changes.
7. A conveyancer can't see or change another's chains.
8. A chain is committed only at the version that its `COMMIT` quotes.
9. After an unknown command, nothing is entered in a chain or committed on that connection until `NEW` or `OPEN` succeeds.
10. No chain becomes committed at or after 17:00 London time on its moving day.

## Other rules
- The conveyancer who owns a chain records each household's permission. Households don't sign in, and two conveyancers can't share a chain.
- The law and calendar are those of England and Wales: pounds, London time, its bank holidays, and a deposit that a seller may pass up the chain.
- Households can't swap homes, or buy two.
- A workable day is a weekday, from today on, that isn't a regular bank holiday. One-off holidays aren't known, so leave them out of `DATES`.
- The 17:00 cut-off changes no version, cancels no permission, and does nothing to a committed chain. A permission's time limit and `DISCARD` go by the end of moving day. A day before today reads "the day has passed".
- `DAYS` searches 366 days, from `from` or today (tomorrow, from 17:00), whichever is later.
- A household with no `DATES` can't move on any day.
- A chain has to be all in one piece, with at least one sale. A household that's in no sale holds it up.
- A deposit is paid first from the deposits that the buyer receives, and then from savings. A mortgage can't pay it.
- A hole in a deposit is passed up the chain after any real money that came with it. The next buyer's savings don't fill it.
- An offer is drawn in full, and only by a household that buys. One for more than the price holds the chain up.
- `STATEMENT` and `TRACE` count an offer that will have expired, with a warning. It stops `EXCHANGE` and `COMMIT`.
- Every debt is paid on moving day. No fee or tax is worked out for you.
- `PRICE` keeps the deposit unless it's given a new one.
- A price change cancels just its buyer's and seller's permissions. The whole chain's money is checked again when it commits.
- Any change to a household's savings, offer, debts or dates cancels its permission, even a change for the better. Changing something back restores nothing, and entering the same value again cancels nothing.
- A permission ends at the instant that it expires, by the server's clock, and can't run past the end of moving day. A new one replaces the old. One that expires and then has its terms changed reads "cancelled by a change".
- A new chain begins at version 0, or just above the highest version that its conveyancer has discarded. So a discarded chain's statement can't permit one that takes its name.
- The last permission doesn't commit the chain. Only `COMMIT` does.
- A well-formed `COMMIT` gets `ERR stage` if the chain is committed or isn't in exchange mode, or else `ERR stale`, naming the latest version, if it quotes any other. Only then are holdups considered.
- With no workable day, the closest is the one that most households can make, then the one with the fewest holdups, and then the earliest.
- `ERR unknown` names the chain that it closed, if one was open. A second `LOGIN` is an unknown command, and a blank line isn't.
- The connection closes after a failed sign-in, `ERR down`, a line of over 4,096 bytes, or an hour's silence (a minute's, before sign-in). Any byte breaks the silence.
- Commands and names may be typed in either case. A name is 1 to 64 of a-z, 0-9 and `-`.
- A conveyancer may keep 1,000 chains, a chain may have 50 households, and a household 20 debts. No amount that's entered may be over a billion pounds.
