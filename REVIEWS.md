# Reviews

## 2027-01-08, at 8ba3d80 (after `COPY`)

**No bug found.** The gaps below are for the owner to decide.

### What was tried, on the built server
- 288,000 random commands from three firms, with copies, handovers and `kill -9`, against a separately written model. They agreed on codes, versions, cancelled permissions, who holds up a day, what's left over and who sees what. (On a committed chain, a change that also doesn't fit is refused for that, and not with `ERR stage`. No rule says which comes first.)
- Odd amounts, days (0000 to 9999), time limits, versions, spaces and bytes; lines at the size limit or cut short; firms whose names have spaces or a slash, differ only in case, or have two tokens; bank holidays from 2028 to 2033.
- 200 races between `COMMIT` and another firm's `REVOKE` or `PRICE`, of which just one side ever won; kills during a stream of changes; a disk that refuses writes; wrong tokens; a second server on the same folder; a folder behind a link.
- The largest chain, where every command took under 30 ms, and 999 copies of it.
- A log that's cut short, altered or removed. After a clean stop, the server refuses to start. A log that's cut short after a crash opens without its later changes, even commitments, and the store logs that it removed a torn line.
- Not tried: the 17:00 cut-off, the end of moving day, and running out of memory.

### For the owner to decide, worst first
Each was seen, and starts from README's first example, as far as `DATES cara …`.

1. **Any firm in a chain can get another firm's client's figures to the penny, by `COPY`.** Pat sends `ASSIGN ann quin`. Quin sends `OPEN pat/elm-road`, `COPY probe`, drops both sales, and adds `HOUSEHOLD z 0`, `SALE y ben z 1,000,000 0` and `SALE x cara ben 500,000 15,000`. `CHECK 2027-03-19` doesn't blame Ben. After `PRICE x 500,000 15,000.01` it says that his funds aren't ready, so he has 15,000.00. In 99 such tries a script had his savings, his offer (210,000.00) and his debts (120,256.50). It works after the original commits, or Quin leaves it. Pat can't discard the copy, and once Quin has, nothing shows that it existed. *Should `COPY` be denied to someone who doesn't act for every household?* (NOTES.md asks this too.)
2. **A copy and its original can both be committed.** The flat was sold to Ann for 204,000 on 24 March in one, and for 200,000 on 19 March in the other, with no warning. Neither can be undone. The ticket accepts this. *Should `COMMIT` at least warn when a chain's copy or original is committed?*
3. **A withdrawal can miss, and the household is then committed.** After `EXCHANGE 2027-03-19` and all three permissions:
   - `COPY what-if` and then `REVOKE ann` get `OK ann: no permission`, since the copy is now the one that's open. The reply doesn't name the chain, and is the same as for a real withdrawal. `OPEN elm-road` and `COMMIT 12` then bind Ann. *Should `REVOKE` say when there was nothing to withdraw?*
   - `REVOKE anne` gets `ERR missing`, and a `COMMIT 12` that's pasted behind it binds Ann. *Should a refused `REVOKE` close the chain?*
4. **A statement from one copy can permit another, at another price.** Make two copies, send `PRICE flat 197,500` in one and `PRICE flat 205,000` in the other, and then `EXCHANGE 2027-03-19` in each. Both are at version 2, and a statement doesn't name its chain. Ann agrees to the first's, and `PERMIT ann 2 2h` is accepted in the second. Trying two prices side by side is what `COPY` is for, so this is now likely. *Should a statement name its chain, or versions differ between copies?*
5. **The lead can commit another firm's client without that firm.** After `ASSIGN ann quin`, Pat drops the flat and Ann, enters both again with made-up savings, gives her permission and commits. Quin gets only `ERR missing`. *Should dropping a household need its conveyancer?*
6. **Prices and days give figures away even without a copy.** Acting for Ann, Quin finds that Ben's funds are ready at `PRICE flat 195,256.50` and not a penny lower. `CHECK 2027-06-30` and `CHECK 2027-07-01` show when his offer ends, and change nothing.
7. **One firm can take 1.2 GB of everyone's memory in 3 seconds,** by copying the largest chain 999 times. *Should there be a quota in bytes?*
