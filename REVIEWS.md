# Reviews

## 2027-01-07, at 08da919
**No bug was found.** The gaps below are ones that the rules allow, and are for the owner to decide.

### What was tried
All of it was against the built server.
- 150 random runs of 70 steps, compared with a separately written model: loads, instructions,
  statuses, room and damage reports, with late, tied and future inventories, and some restarts.
- 28 calls as a stranger, a teacher, another school's teacher and a courier. A revoked key, another
  school's page cursor, odd times, odd names and malformed inventories.
- Repeats under one idempotency key, at once and after a restart. Twelve drives packed at once for
  one small disk. Twelve kills under eight busy callers, which lost nothing that had been answered.
- Data from an early build (bf3c3dd), which opens with the same statuses and instructions. A journal
  that's cut short or has a flipped bit, and a second server on the same data, are refused.
- The largest route with the longest ids and names, during a request (2 s), and check-ins of nearly
  16 MiB. After 80 trips of 30 stops and 5,000 titles, packing takes 0.5 s and the server 1.4 GB.

Not tried: setting the service's clock back, or letting 30 days pass.

### Gaps for the owner to decide
Each was seen, and the worst is first. `bio` has 30 bytes, and the school `a` wants it.

1. **A drive that doesn't repair a copy can still end its report.** `a` has editions 1 and 2
   complete. Pack red, and then report edition 2. Red installs nothing there, so no step checks that
   file. It brings back an inventory that still lists both as complete. `bio` is then `confirmed`
   with no `damaged`, and the next drive doesn't carry it and tells `a` to remove edition 1, its
   only working copy. Nobody is told that the report ended. It's the same if red has `bio` on board
   for another school. Should a report stand until a stop has installed the file, or should the
   inventory step check each sha256?
2. **A damaged copy can't be reported once a later edition is published.** `a` has editions 1 and 2
   complete, edition 3 is published, and 2 breaks. The report gets 409, and the next stop installs 3
   and removes 1, as replaced by 2. If that install fails, and 2 still looks complete, `a` has no
   working copy. Should a report be about the latest edition that the school has?
3. **A school's fast clock can undo a report, or a newer inventory.** An inventory is taken with a
   clock that's ahead, and first arrives after its date. It's `accepted`, and ends a report that was
   made after it was really taken. It also replaced a truly newer inventory that had edition 2
   broken, and `a` was told to remove edition 1. The owner has accepted this for inventories, but
   drives take weeks, so a clock that's a day ahead will hardly ever be caught.
4. **A check-in without an inventory can hold back an urgent repair for months.** Pack red for `a`
   in 0 days and `b` in 180. `a` sends an inventory without a trip, with `bio` complete, and then
   requests it urgently and reports it. It's `overdue`. Check red in with a visit to `a` and no
   inventory. `bio` becomes `probably_delivered` until day 210, and blue carries nothing. This is
   NOTES.md's open question, though here the stored inventory had already shown red's copy.
5. **A copy that has just arrived broken can't be reported.** Red installs `bio`, and checks in
   without an inventory. The report gets 409, and an urgent request sends nothing for 30 days.
6. **A nearly full disk is never repaired.** `a` has 29 bytes free, and reports `bio`, which is
   urgent. It's in `no_space`, and no step deletes the useless copy that takes 30.
7. **A drive that's written off and then turns up can overfill a disk.** `a` has 30 bytes free. Red
   takes `bio` and is called off, so blue takes an urgent `chem` of 30. Red then reports its visit.
   Both are `probably_delivered`, and only `short_bytes` shows that they can't both fit.
