# House Sale Chain Exchange

In a chain of house sales, each buyer may need the money from a sale of their own, so everyone has to move on the same day. This server is a TCP console for the conveyancers who arrange that.

You enter the sales, mortgage offers, debts and dates. The server finds workable days, follows the money up the chain, and collects each household's time-limited permission. It then commits every sale at once and gives each household a statement, or names the link that's holding everyone up.

## Running it

    stet build
    TOKENS=pat:replace-with-pats-random-token,quin:replace-with-quins-random-token tmp/main --listen 127.0.0.1:7000 --data data

`TOKENS` lists the conveyancers, as `name:token` pairs with commas between them. Each sees only the chains that they lead or act in. Chains are saved in the `--data` folder. Nothing is encrypted, so use a tunnel to reach it from another machine.

## Taking a chain to commitment

The examples follow on from one another, and begin with an empty data folder. Their move is in March 2049, so that they'll run as shown until then.

Ann is buying Ben's flat, and Ben is buying Cara's terrace. Connect with any line client, such as `nc 127.0.0.1 7000`, sign in as Pat, enter the chain, and ask when it can move:

```pat
LOGIN replace-with-pats-random-token
NEW elm-road
HOUSEHOLD ann 25,000
HOUSEHOLD ben 15,000
HOUSEHOLD cara 0
SALE flat ben ann 200,000 20,000
SALE terrace cara ben 300,000 30,000
OFFER ann county 180,000 2049-03-31
OFFER ben northern 210,000 2049-06-30
DEBT ben old-bank 120,000 14.25 2049-03-01
DATES ann 2049-03-15..2049-04-30
DATES ben 2049-03-17..2049-04-09
DATES cara 2049-03-19 2049-03-24..2049-03-25
DAYS 2049-03-01
```

Every line gets a reply, and the last is:

```reply
  Fri 2049-03-19
  Wed 2049-03-24
  Thu 2049-03-25
OK 3 workable days in the year from 2049-03-01
```

Choose a day with `EXCHANGE`. Each change raises the chain's version, which is then 12. Record each household's permission for that version, here for two hours, and commit it:

```pat
EXCHANGE 2049-03-19
PERMIT ann 12 2h
PERMIT ben 12 2h
PERMIT cara 12 2h
COMMIT 12
```

The server prints the contracts, each household's statement, and the time by its own clock:

```reply
  contract: ann buys flat from ben for 200,000.00 on Fri 2049-03-19
  contract: ben buys terrace from cara for 300,000.00 on Fri 2049-03-19
  statement for ann, moving on Fri 2049-03-19
    in        25,000.00  savings
    in       180,000.00  mortgage from county
    out       20,000.00  deposit on flat, ann to ben
    out      180,000.00  balance on flat, ann to ben
    out        5,000.00  left over
    total in 205,000.00, total out 205,000.00
  statement for ben, moving on Fri 2049-03-19
    in        15,000.00  savings
    in       210,000.00  mortgage from northern
    in        20,000.00  deposit on flat, ann to ben
    in       180,000.00  balance on flat, ann to ben
    out       30,000.00  deposit on terrace, ben to cara
    out      270,000.00  balance on terrace, ben to cara
    out      120,256.50  owed to old-bank
    out        4,743.50  left over
    total in 425,000.00, total out 425,000.00
  statement for cara, moving on Fri 2049-03-19
    in             0.00  savings
    in        30,000.00  deposit on terrace, ben to cara
    in       270,000.00  balance on terrace, ben to cara
    out      300,000.00  left over
    total in 300,000.00, total out 300,000.00
OK committed at 2027-03-01T10:00:00Z for Fri 2049-03-19
```

## A late price cut, tried in a copy

Suppose that Ann's price had been cut after everyone gave permission. A committed chain can't change, so try that in a copy:

```pat
COPY what-if
EXCHANGE 2049-03-19
PERMIT ann 1 2h
PERMIT ben 1 2h
PERMIT cara 1 2h
PRICE flat 195,000
COMMIT 2
```

The cut cancelled two permissions and left Ben short, so nobody is committed:

```reply
  ben (selling flat, buying terrace): 256.50 short in all
  ann (buying flat): permission was cancelled by a change
  ben (selling flat, buying terrace): permission was cancelled by a change
ERR held: held up by ben, ann
```

A copy also lets you try a change before commitment, without cancelling anyone's permission. Whoever has a chain open may copy it, at any stage, and leads the copy. It has the same households, sales and dates, and the savings, offers and debts of the households that you act for. It has no moving day and no permissions, and begins at the version that `NEW` would give. From then on it's an ordinary chain, with no tie to the original.

Another firm's client comes with savings of 0, and no offer or debts, so enter figures of your own to try a change. You act for every household in the copy, and nobody else sees it unless you `ASSIGN` one.

## Sharing a chain between firms

Whoever creates a chain with `NEW` or `COPY` is its *lead*, and acts for each household until `ASSIGN` hands it to another conveyancer. Still in the copy, Pat agrees a smaller cut, and hands Ann to Quin:

```pat
PRICE flat 197,500
ASSIGN ann quin
PERMIT ben 4 2h
```

Quin signs in on another connection, opens Pat's chain, and finds that Ann has less than was thought:

```quin
LOGIN replace-with-quins-random-token
OPEN pat/what-if
HOUSEHOLD ann 19,000
CHECK 2049-03-19
```

```reply
  ann (buying flat): 1,000.00 short of the deposit
OK held up by ann
```

Pat asks the same question, and isn't told the figure:

```pat
CHECK 2049-03-19
```

```reply
  ann (buying flat): funds aren't ready
OK held up by ann
```

Once Ann has found the money, only Quin can give her permission. Pat's `COMMIT` then prints both contracts and the statements for Ben and Cara, and Quin gets Ann's with `STATEMENT ann`.

| Who | May give |
|-|-|
| Only a household's conveyancer, lead or not | `HOUSEHOLD` to change its savings, `OFFER`, `DEBT`, `DATES`, `DROP OFFER`, `DROP DEBT`, `STATEMENT`, `PERMIT`, `REVOKE`, `ASSIGN` |
| Only the lead | `HOUSEHOLD` to add one, `SALE`, `DROP SALE`, `DROP HOUSEHOLD`, `EXCHANGE`, `COMMIT`, `DISCARD` |
| The lead, or the buyer's or seller's conveyancer | `PRICE` |
| Everyone in the chain | `SHOW`, `DAYS`, `CHECK`, `TRACE`, `STATUS`, `COPY` |

Anyone else in the chain gets `ERR denied`. To those outside it, the chain doesn't exist.

Savings, offers and debts are shown only to the household's conveyancer, though trying prices or days can give some of them away (see Limits). Names, sales, prices, deposits, dates, permissions and who acts for whom are shared. For another's household, `SHOW` and `TRACE` say `private`, `TRACE` follows its deposit as though its savings were ample, and any trouble with its money reads "funds aren't ready". Workable days, and whether the chain commits, rest on everyone's true figures.

## Commands

| Command | What it does |
|-|-|
| `LOGIN token`, `HELP`, `QUIT` | `LOGIN` has to be the first line. |
| `NEW chain`, `OPEN chain`, `CHAINS`, `DISCARD chain` | Start, choose, list and delete chains. Another's is `lead/chain`, and `CHAINS` lists those after your own. The lead is everything before the last slash, spelled exactly as it's listed, even if it has left `TOKENS`. |
| `COPY chain` | Start a chain of that name from the one that's open, and open it. |
| `HOUSEHOLD household savings` | Add a household, or change its savings. |
| `SALE property seller buyer price deposit` | Link two households. One may sell several homes, and buy one. |
| `PRICE property price [deposit]` | Change a sale's figures. |
| `OFFER household lender amount expires` | Set its one mortgage offer, good through the day `expires`. |
| `DEBT household creditor amount [daily as-of]` | Set a sum to pay on moving day: an old mortgage, a fee or stamp duty. Each day after `as-of` adds `daily`. |
| `DATES household day\|first..last ...` | Replace the days on which it can move. |
| `DROP HOUSEHOLD household`, `DROP SALE property`, `DROP OFFER household`, `DROP DEBT household creditor` | Remove an entry. |
| `ASSIGN household conveyancer` | Hand it, with its entries, to a conveyancer in `TOKENS`. This cancels its permission, and only they can hand it back. |
| `SHOW` | List the entries that you may see, and who acts for whom. |
| `DAYS [from]` | List a year's workable days, or else explain the closest. |
| `CHECK day` | Say what holds up one day. |
| `TRACE [day]` | Show whose savings make up each deposit, and how the rest moves. |
| `STATEMENT household [day]` | Show its money in and out. This and `TRACE` add a `WARNING` if it can't pay its deposit, or its offer will have expired or is for more than the price. |
| `EXCHANGE day` | Begin exchange mode for a workable day, or change the day. |
| `PERMIT household version time-limit` | Record its permission, for a time (`2h`) or until one (`2027-03-01T17:00:00Z`). `version` is on the statement that it agreed to, and has to be the chain's latest. |
| `REVOKE household` | Withdraw its permission, during exchange. This raises the version by one, even if it had none, so an earlier `PERMIT` or `COMMIT` gets `ERR stale`. Others keep their permissions. The reply names the chain, as in `OK version 14, ann: no permission in pat/elm-road`. |
| `STATUS` | Say who the chain is waiting for. |
| `COMMIT version` | Commit every sale, or none. This can't be undone. `version` is the one that you mean to commit, and has to be the chain's latest. |

From 17:00 London time, by the server's clock, it's too late to send money today. Today is then no longer workable, and `DAYS` begins no earlier than tomorrow.

A reply is any number of indented lines, and then `OK …` or `ERR code: …` (src/refusal.stet lists the codes). After `ERR unknown`, or a refused `NEW`, `OPEN`, `COPY` or `REVOKE`, no chain is open on that connection, so the lines pasted behind it can't land in the wrong one, or commit a household that meant to withdraw. Other refusals leave the chain open, and don't stop the lines that follow.

A change is on disk before its `OK`. After `ERR down` or a lost reply, the change may still be on its way there, so `STATUS` and `SHOW` may not have it yet. Connect again and repeat the command as it was, so that a `PERMIT` gets `ERR stale` if the household has since withdrawn. A second `COMMIT` says if the chain is already committed, whatever version it quotes.

## Limits

- **A home that's entered in two chains isn't noticed,** so it can be committed in both. Names belong to their chain, and a sale in another chain funds nothing. This applies to copies: a copy and its original can both be committed, and a copy needs no other firm's permission.
- **Trying prices or days could reveal a household's margin, or when its offer ends.** Everyone in a chain can ask whether its funds are ready on any day, and some can change the price first. The lead can try any sale too, which is enough to find the figures to the penny, but only in the shared chain, where the others see each change, and not once it's committed.
- **A copy that an earlier build saved may still hold other firms' clients' figures,** and have those firms in it. Its lead can work the figures out as any lead can, even after the original is committed.
- **A withdrawal that an earlier build accepted can be undone by an old `PERMIT`,** until `REVOKE` is sent again. `REVOKE` didn't always raise the version.
- **The lead can drop a household and enter it again,** with its sales. The lead then acts for it, but has none of its old entries or its permission. Its former firm isn't told.
- **There's no quota in bytes.** A conveyancer may lead 1,000 chains, copies included, and the largest takes about 2.5 MB, so one conveyancer can take about 2.5 GB of memory. Once memory is short, anyone's change that adds data may get `ERR down`.
- **Setting the server's clock back revives permissions that had expired,** and the chain can then commit on them.
- **A token with a space can never sign in,** though the server starts with it, and households can be assigned to its conveyancer.
- **In `ASSIGN`, an accented letter has to be in the same case as in `TOKENS`.** `ÉMILE` finds `Émile`, but `émile` doesn't.

## What's proved

The proofs cover what a command does once it has been read, if it runs to its end. They trust the store, the server's clock and the calendar. `stet prove --list-claims` prints the claims in full.

**Commitment**
- Nobody is committed to buying unless each of their sales in the chain is committed for the same day.
- Only `COMMIT` commits a chain. It does so exactly when it quotes the latest version, the day is workable and every permission is in time, and never from 17:00 London time on moving day. Every sale then has its contract.
- Both sides of each contract gave permission for that price, deposit and day. Each household is free that day, any offer that it draws is in date, and it can pay its deposit, its purchase and its debts.
- A committed chain never changes, and can't be discarded until moving day is over.

**Permissions**
- Changing a sale cancels its buyer's and seller's permissions, changing a household's details or its conveyancer cancels its own, and changing the moving day cancels them all. The others are kept.
- After a `REVOKE` is accepted, that household is committed in that chain only if it's permitted again, at the version that the `REVOKE` made or a later one.
- Under one chain's name, a version never comes back with other terms. But two chains can be at the same version with different prices, and a statement doesn't say which it's from.

**Money and days**
- A statement has exactly the household's savings, the offer that it draws, its sales and purchase, its debts with their interest, and what's left over or short. It balances to the penny, and a buyer and a seller see the same figures for their sale.
- Every deposit is traced once, and its sources add up to it. No part grows on its way up, and no deposit takes more from a household than its savings, which for another firm's client are taken to be ample.
- The search behind `DAYS` finds every workable day of its 366, and no other. A day's holdups name each household that can't move, and none that can.
- The sales never form a circle, nobody buys two homes, and no home is sold twice in a chain.

**Firms**
- Each request is answered as the conveyancer who signed in. You can't change a chain that you neither lead nor act in, and no reply depends on it, though everyone shares the server's time, disk, memory and connections.
- A change to the open chain that isn't yours to give gets `ERR denied`. Until a household is dropped, only its conveyancer changes its details, hands it on or gives its permission.
- No single reply to a query or a change in the open chain tells you anything of another firm's client's savings, offer or debts, beyond the days on which its funds are ready and that its entries changed. A series of replies can give them away (see Limits).
- A copy has your own clients whole, and is the same whatever the others' finances are. It begins with no permission or commitment, and with nobody in it but you.

**Commands**
- A valid change to the open chain is accepted, unless it can't be saved, and does no more than was asked. The same goes for `COPY`.
- A request changes at most the one chain that it's aimed at, and a refused one changes none.
- After `ERR unknown`, or a refused `NEW`, `OPEN`, `COPY` or `REVOKE`, nothing is entered or committed on that connection until a `NEW` or an `OPEN` succeeds.

## What's only tested

- Reading a line is only tested, including which command it is, which chain `lead/chain` means, and which conveyancer in `TOKENS` an `ASSIGN` names.
- So is the way from the connection to the rules and back: passing on the right time, remembering which chain is open, doing nothing in the store but the request, and printing the right answer in the right words. That includes the chain that `REVOKE` and `ERR unknown` name.
- Of the calendar, the tests alone cover bank holidays, London's date and time, the end of its day, which day `DAYS` starts from, and which day is closest.
- Of the money, they alone cover whose is passed on first in a deposit, the moving-day half of `TRACE`, the warnings there and on a statement, and that hiding other firms' figures from a reply leaves your own clients' alone.
- The reason for each holdup or refusal is only tested, as is which `ERR` a refused `STATEMENT` or `DISCARD` gets, and that a valid `NEW` or `DISCARD` is always accepted.
- Tests also show that chains from earlier builds still open, that a connection can't reach a new chain with a discarded one's name, and that the server survives races, crashes and a failing disk.
