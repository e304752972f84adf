# House Sale Chain Exchange

A TCP console that takes a chain of dependent house sales to a common moving day. A conveyancer enters the sales, mortgage offers, debts and dates. The server finds workable days, follows the money up the chain, and collects each household's time-limited permission. It then commits every sale at once and gives each household a statement, or names the link that's holding everyone up.

## Running it

    stet build
    TOKENS=pat:replace-with-a-random-token tmp/main --listen 127.0.0.1:7000 --data data

`TOKENS` lists the conveyancers, as `name:token` pairs with commas between them. Each sees only their own chains, which are saved in the `--data` folder. Nothing is encrypted, so use a tunnel to reach it from another machine.

Connect with any line client, such as `nc 127.0.0.1 7000`, and type this (after 19 March 2027, use later dates):

    LOGIN replace-with-a-random-token
    NEW elm-road
    HOUSEHOLD ann 25,000
    HOUSEHOLD ben 15,000
    HOUSEHOLD cara 0
    SALE flat ben ann 200,000 20,000
    SALE terrace cara ben 300,000 30,000
    OFFER ann county 180,000 2027-03-31
    OFFER ben northern 210,000 2027-06-30
    DEBT ben old-bank 120,000 14.25 2027-03-01
    DATES ann 2027-03-15..2027-04-30
    DATES ben 2027-03-17..2027-04-09
    DATES cara 2027-03-19 2027-03-24..2027-04-30
    DAYS
    EXCHANGE 2027-03-19
    TRACE
    PERMIT ann 12 2h
    PERMIT ben 12 2h
    PERMIT cara 12 2h
    PRICE flat 195,000
    COMMIT

The late price cut cancelled two permissions and left Ben short, so the last reply is:

      ben (selling flat, buying terrace): 256.50 short in all
      ann (buying flat): permission was cancelled by a change
      ben (selling flat, buying terrace): permission was cancelled by a change
    ERR held: held up by ben, ann

Once they've split the difference, this prints the contracts and the statements:

    PRICE flat 197,500
    PERMIT ann 14 2h
    PERMIT ben 14 2h
    COMMIT

## Commands

| Command | What it does |
|-|-|
| `LOGIN token`, `HELP`, `QUIT` | `LOGIN` has to be the first line. |
| `NEW chain`, `OPEN chain`, `CHAINS`, `DISCARD chain` | Start, choose, list and delete chains. |
| `HOUSEHOLD household savings` | Add a household, or change its savings. |
| `SALE property seller buyer price deposit` | Link two households. One may sell several homes, and buy one. |
| `PRICE property price [deposit]` | Change a sale's figures. |
| `OFFER household lender amount expires` | Set its one mortgage offer, good through the day `expires`. |
| `DEBT household creditor amount [daily as-of]` | Set a sum to pay on moving day: an old mortgage, a fee or stamp duty. Each day after `as-of` adds `daily`. |
| `DATES household day\|first..last ...` | Replace the days on which it can move. |
| `DROP HOUSEHOLD household`, `DROP SALE property`, `DROP OFFER household`, `DROP DEBT household creditor` | Remove an entry. |
| `SHOW` | List all that has been entered. |
| `DAYS [from]` | List a year's workable days, or else explain the closest. |
| `CHECK day` | Say what holds up one day. |
| `TRACE [day]` | Show whose savings make up each deposit, and how the rest moves. |
| `STATEMENT household [day]` | Show its money in and out. |
| `EXCHANGE day` | Begin exchange mode for a workable day, or change the day. |
| `PERMIT household version time-limit` | Record its permission, for a time (`2h`) or until one (`2027-03-01T17:00:00Z`). `version` is on the statement that it agreed to, and has to be the chain's latest. |
| `REVOKE household` | Withdraw its permission. |
| `STATUS` | Say who the chain is waiting for. |
| `COMMIT` | Commit every sale, or none. This can't be undone. |

A reply is any number of indented lines, and then `OK …` or `ERR code: …` (src/refusal.stet lists the codes). A change is on disk before its `OK`. After `ERR down` or a lost reply, connect again and look at `STATUS` or `SHOW`.

## What's proved

These are about the functions that hold and change one chain, for calls that return.
- Nobody is committed to buying unless each of their sales in the chain is committed for the same day.
- The buyer and seller of each contract both have a permission on record for that price, deposit and day, and it was still in time when the chain committed.
- Changing a sale cancels its buyer's and seller's permissions, changing a household's details cancels its own, and changing the moving day cancels them all. The others are kept. A permission isn't accepted for an earlier version of the chain.
- A chain commits exactly when its day is workable and every permission is in time. Each household is then free that day, its offer is in date, and it can pay its deposit, its purchase and its debts. After that, nothing in the chain changes.
- A statement's money in equals its money out. The line that balances it is exactly the savings, loan and sale prices, less the purchase price and debts.
- The sources that are traced for a deposit add up to it.

**Checked on every save:** a committed chain isn't replaced, and isn't deleted until after its moving day.

**Only tested:** daily interest, which offer a statement counts, bank holidays and London's date, spotting a circle or a chain in pieces, the search for days, whose money each part of a deposit is, reading commands and wording replies, that each command calls the right function, keeping conveyancers apart, and surviving races, crashes and a failing disk.
