# Reviews

## 2027-01-08, at 8ba3d80 (after `COPY`)

**No bug found.** The gaps below are for the owner to decide.

### What was tried, on the built server
- 288,000 random commands from three firms, with copies, handovers and `kill -9`, against a separately written model. They agreed on codes, versions, cancelled permissions, who holds up a day, what's left over and who sees what. (On a committed chain, a change that also doesn't fit is refused for that, and not with `ERR stage`. No rule says which comes first.)
- Odd amounts, days (0000 to 9999), time limits, versions, spaces and bytes; lines at the size limit or cut short; firms whose names have spaces or a slash, differ only in case, or have two tokens; bank holidays from 2028 to 2033.
- 200 races between `COMMIT` and another firm's `REVOKE` or `PRICE`, of which just one side ever won; kills during a stream of changes; a disk that refuses writes; wrong tokens; a second server on the same folder; a folder behind a link.
- The largest chain, where every command took under 30 ms, and 999 copies of it.
- A log that's cut short, altered or removed. After a clean stop, the server refuses to start. A log that's cut short after a crash opens without its later changes, even commitments, and the store logs that it removed a torn line.
- Not tried: the 17:00 cut-off, the end of moving day, and running out of memory.

### For the owner to decide, worst first
Each was seen, and starts from README's first example, as far as `DATES cara …`.

1. **Any firm in a chain can get another firm's client's figures to the penny, by `COPY`.** Pat sends `ASSIGN ann quin`. Quin sends `OPEN pat/elm-road`, `COPY probe`, drops both sales, and adds `HOUSEHOLD z 0`, `SALE y ben z 1,000,000 0` and `SALE x cara ben 500,000 15,000`. `CHECK 2027-03-19` doesn't blame Ben. After `PRICE x 500,000 15,000.01` it says that his funds aren't ready, so he has 15,000.00. In 99 such tries a script had his savings, his offer (210,000.00) and his debts (120,256.50). It works after the original commits, or Quin leaves it. Pat can't discard the copy, and once Quin has, nothing shows that it existed. *Should `COPY` be denied to someone who doesn't act for every household?* (NOTES.md asks this too.)
2. **A copy and its original can both be committed.** The flat was sold to Ann for 204,000 on 24 March in one, and for 200,000 on 19 March in the other, with no warning. Neither can be undone. The ticket accepts this. *Should `COMMIT` at least warn when a chain's copy or original is committed?*
3. **A withdrawal can miss, and the household is then committed.** After `EXCHANGE 2027-03-19` and all three permissions:
   - `COPY what-if` and then `REVOKE ann` get `OK ann: no permission`, since the copy is now the one that's open. The reply doesn't name the chain, and is the same as for a real withdrawal. `OPEN elm-road` and `COMMIT 12` then bind Ann. *Should `REVOKE` say when there was nothing to withdraw?*
   - `REVOKE anne` gets `ERR missing`, and a `COMMIT 12` that's pasted behind it binds Ann. *Should a refused `REVOKE` close the chain?*
4. **A statement from one copy can permit another, at another price.** Make two copies, send `PRICE flat 197,500` in one and `PRICE flat 205,000` in the other, and then `EXCHANGE 2027-03-19` in each. Both are at version 2, and a statement doesn't name its chain. Ann agrees to the first's, and `PERMIT ann 2 2h` is accepted in the second. Trying two prices side by side is what `COPY` is for, so this is now likely. *Should a statement name its chain, or versions differ between copies?*
5. **The lead can commit another firm's client without that firm.** After `ASSIGN ann quin`, Pat drops the flat and Ann, enters both again with made-up savings, gives her permission and commits. Quin gets only `ERR missing`. *Should dropping a household need its conveyancer?*
6. **Prices and days give figures away even without a copy.** Acting for Ann, Quin finds that Ben's funds are ready at `PRICE flat 195,256.50` and not a penny lower. `CHECK 2027-06-30` and `CHECK 2027-07-01` show when his offer ends, and change nothing.
7. **One firm can take 1.2 GB of everyone's memory in 3 seconds,** by copying the largest chain 999 times. *Should there be a quota in bytes?*

## 2027-01-08, at dc63a80 (where the last review didn't look)

**Three bugs, all in reading a conveyancer's name.** The first can delete the wrong chain. None was found in the money, the days or commitment. "The entries" are README's first example, from `NEW elm-road` to `DATES cara …`.

### Bugs, worst first
1. **Once a firm has left `TOKENS`, its `lead/chain` means the chain of any firm whose name differs only in case, and `DISCARD` deletes that one.**
   - *Input.* Start with `Pat` and `pat` in `TOKENS`. `Pat` sends the entries and `ASSIGN cara pat`, and `pat` sends the entries. Restart without `Pat`. `pat`'s `CHAINS` lists `elm-road` and `Pat/elm-road`, and `pat` sends `DISCARD Pat/elm-road`.
   - *Right answer.* `ERR denied: only the lead, Pat, may do that`, as before the restart. NOTES.md says that a firm that has left keeps its chains, and is named by typing its name exactly.
   - *What it did.* `OK discarded elm-road`. `pat`'s own chain is gone, and `Pat/elm-road` is still listed. `OPEN Pat/elm-road` goes astray too, so a `HOUSEHOLD cara 5` behind it changes `pat`'s own Cara.
   - The two needn't ever be in `TOKENS` together. `Pat` sends the entries and `ASSIGN ann quin`, and is then respelled `pat`. Quin's `CHAINS` lists `Pat/elm-road`, but opening it gets `ERR missing: there's no chain pat/elm-road`. Once `pat` has entered that chain again and assigned Ann, it opens the new one.
2. **A chain can't be opened once its lead has left `TOKENS`, if the lead's name has a slash.**
   - *Input.* A firm `a/b` sends the entries and `ASSIGN ann quin`. Restart without `a/b`. Quin's `CHAINS` lists `a/b/elm-road`, and Quin sends `OPEN a/b/elm-road`.
   - *Right answer.* `OK opened a/b/elm-road`, by the same line of NOTES.md: it's typed exactly, as one word. `OPEN Zed/elm-road` works after `Zed` leaves.
   - *What it did.* `ERR bad: a chain is like elm or pat/elm`, so Quin has no way to Ann's entries or statement.
3. **An accented letter in a firm's name can't be typed in the other case** (minor).
   - *Input.* With `Émile` in `TOKENS`, send the entries and `ASSIGN ann émile`.
   - *Right answer.* `OK version 12`, as `ASSIGN ann ÉMILE` gets. NOTES.md says that a conveyancer's name may be typed in another case.
   - *What it did.* `ERR missing: there's no such conveyancer`. `OPEN émile/elm-road` gets `ERR missing` too.

### For the owner to decide, worst first
Each was seen. The last review's seven still stand.

1. **When a lead whose name has a space leaves `TOKENS`, the other firms lose its chains, even committed ones.** `Lee & Co` commits a chain in which Quin acts for Ann, and is removed. Quin's `CHAINS` lists `Lee & Co/elm-road` as committed, but opening it gets `ERR usage`, so Ann's statement is out of reach before her moving day. NOTES.md's "as one word" allows this. *Should every name that `CHAINS` lists open?*
2. **Repeating a `PERMIT` undoes a withdrawal.** Quin's `PERMIT ann 13 2h` loses its reply, and a colleague then sends `REVOKE ann`. Quin connects again and repeats the command, as README.md advises. It's accepted, and Pat's `COMMIT 13` binds Ann. In between, `STATUS` says "no permission", just as if the first had never arrived. *Should `STATUS` say "withdrawn", or a withdrawal need a new version?*
3. **Setting the clock back revives expired permissions.** In a simulation, `COMMIT 12` was refused at 12:30 for permissions that expired at 12:00. With the clock set to 11:30, it committed. NOTES.md goes by the server's clock. *Should a permission that's been seen to expire stay expired?*
4. **A token with a space is accepted at startup, and can never sign in.** With `quin:correct horse battery staple`, `LOGIN` gets `ERR login: begin with LOGIN token`, though households can be assigned to Quin. *Should the server refuse to start?*
5. **With memory full, nobody can give a new permission, and `DAYS` can get no reply.** With `STET_MEMORY=256M`, after one firm's 166 copies of the largest chain, another's `PERMIT` got `ERR down`, and `DAYS` on the largest chain reset its connection. `REVOKE`, `PRICE`, `COMMIT`, `DISCARD` and a restart still worked. This adds to the last review's question about a quota in bytes.

### What else was tried, on the built server
- The cut-off on the real clock, with the server in Tokyo's time zone: of 399 commits 10 ms apart, just the 200 before 17:00 succeeded, and those survived `kill -9`. Midnight on a summer moving day, in a simulation.
- The working days of every year from 2028 to 9999, and the last instant of a permission on 1,485 moving days, against a separate calendar. The largest debts over the longest time, and the longest time limit.
- 2,067 random branching chains shared by two firms, against a separate model of what README.md says is only tested: each deposit's sources in `TRACE`, its moving-day sums, warnings, statement totals, the reasons for holdups and the closest day. `SHOW`, typed in again, gave the same chain.
- Data from the builds at 8b788d0 and 4723079, which reads the same and can be committed and copied. Going back to those builds is refused.
- 30 stops by SIGTERM or by a second server taking over, each during six streams of changes: no `OK` was lost. A data folder that's deleted or replaced while in use gives `ERR down`.
- Memory filled at 256 MB and 1 GB, and a restart while full.
- Pasted sessions with CRLF, a byte at a time, half closed or never read; a last line with no newline, which isn't run; replies piped back in; a four-minute pause in mid-line; 400 strangers holding connections; floods of `DAYS` and `SHOW`; malformed `TOKENS`.
- Not tried: the hour's silence, and restoring from a backup.
