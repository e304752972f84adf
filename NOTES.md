# Notes

## Open questions
- **Who gives a party's permission?** The spec has one caller, so the conveyancer who owns a chain records each household's permission. Households don't sign in, and two conveyancers can't share a chain.
- **Which permissions rely on a price?** Taken to be the buyer's and the seller's. Other households keep theirs, since their own figures are the same, and the whole chain's money is checked again when it commits.
- **Whose law and calendar?** Taken to be those of England and Wales: pounds, London time, its bank holidays, and a deposit that a seller may pass up the chain.
- **May households swap homes, or buy two?** Taken to be no. Money in a circle has no source to trace, and with two purchases nothing says which one a sale funds.

## Rules that must always hold
1. Nobody is committed to buying unless the sale that funds it is committed for the same day.
2. Each household's money in and out balances to the penny.
3. Changing a price or date cancels the permissions that relied on it.
4. Nobody is committed without their own permission, still in time, for exactly those terms.
5. Nobody is committed to a move that they can't pay for, or to a day that they can't make.
6. Once a chain is committed, nothing in it changes.
7. A conveyancer can't see or change another's chains.
