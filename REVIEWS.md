# Reviews

## 2027-01-07, at 08da919
**No bug was found.** The gaps below are ones that the rules allow, and are for the owner to decide.

### What was tried
All of it was against the built server.
- 150 random runs of 70 steps, compared with a separately written model: loads, instructions,
  statuses, room and damage reports, with late, tied and future inventories, and some restarts.
- 28 calls as a stranger, a teacher, another school's teacher and a courier. A revoked key, another
  school's page cursor, odd times, odd names and malformed inventories.
- Repeats under one idempotency key, at once and after a restart. Twelve drives packed at once for
  one small disk. Twelve kills under eight busy callers, which lost nothing that had been answered.
- Data from an early build (bf3c3dd), which opens with the same statuses and instructions. A journal
  that's cut short or has a flipped bit, and a second server on the same data, are refused.
- The largest route with the longest ids and names, during a request (2 s), and check-ins of nearly
  16 MiB. After 80 trips of 30 stops and 5,000 titles, packing takes 0.5 s and the server 1.4 GB.

Not tried: setting the service's clock back, or letting 30 days pass.

### Gaps for the owner to decide
Each was seen, and the worst is first. `bio` has 30 bytes, and the school `a` wants it.

1. **A drive that doesn't repair a copy can still end its report.** `a` has editions 1 and 2
   complete. Pack red, and then report edition 2. Red installs nothing there, so no step checks that
   file. It brings back an inventory that still lists both as complete. `bio` is then `confirmed`
   with no `damaged`, and the next drive doesn't carry it and tells `a` to remove edition 1, its
   only working copy. Nobody is told that the report ended. It's the same if red has `bio` on board
   for another school. Should a report stand until a stop has installed the file, or should the
   inventory step check each sha256?
2. **A damaged copy can't be reported once a later edition is published.** `a` has editions 1 and 2
   complete, edition 3 is published, and 2 breaks. The report gets 409, and the next stop installs 3
   and removes 1, as replaced by 2. If that install fails, and 2 still looks complete, `a` has no
   working copy. Should a report be about the latest edition that the school has?
3. **A school's fast clock can undo a report, or a newer inventory.** An inventory is taken with a
   clock that's ahead, and first arrives after its date. It's `accepted`, and ends a report that was
   made after it was really taken. It also replaced a truly newer inventory that had edition 2
   broken, and `a` was told to remove edition 1. The owner has accepted this for inventories, but
   drives take weeks, so a clock that's a day ahead will hardly ever be caught.
4. **A check-in without an inventory can hold back an urgent repair for months.** Pack red for `a`
   in 0 days and `b` in 180. `a` sends an inventory without a trip, with `bio` complete, and then
   requests it urgently and reports it. It's `overdue`. Check red in with a visit to `a` and no
   inventory. `bio` becomes `probably_delivered` until day 210, and blue carries nothing. This is
   NOTES.md's open question, though here the stored inventory had already shown red's copy.
5. **A copy that has just arrived broken can't be reported.** Red installs `bio`, and checks in
   without an inventory. The report gets 409, and an urgent request sends nothing for 30 days.
6. **A nearly full disk is never repaired.** `a` has 29 bytes free, and reports `bio`, which is
   urgent. It's in `no_space`, and no step deletes the useless copy that takes 30.
7. **A drive that's written off and then turns up can overfill a disk.** `a` has 30 bytes free. Red
   takes `bio` and is called off, so blue takes an urgent `chem` of 30. Red then reports its visit.
   Both are `probably_delivered`, and only `short_bytes` shows that they can't both fit.

## 2027-01-07, second review, at 98639bd
**No bug was found.** This looked where the first review didn't, and adds eight gaps.

### What was tried
In tests that run the real server on a simulated clock and disk:
- The service's clock set a year ahead or 20 days back, and then corrected.
- A second each side of the 30-day deadline, across a power loss, and a drive lost for a year.
- A check-in while the service's disk is full. It saves nothing, and works when it's sent again.

Against the built server:
- Every list, in pages of 1, 7 and 50. A key revoked in the middle of an upload. Inventories that
  are cut short, doubled or not UTF-8, or have a repeated field, which all get 400.
- Data upgraded through bf3c3dd and 52bbef5, which keeps its keys, reserves, refused times,
  `no_space` and saved replies. A data folder behind a link works. If it's replaced while in use,
  writes get 503.
- 240 trips of 30 stops and 5,000 titles. Packing during a request then takes 1.7 s, a restart 4 s,
  and the server 4.6 GB. Eight routes of that size at once, and a title with 3,650 editions.
- `GET /status` for 50 schools with 100 full collections each, beside busy callers, on one core and
  on four. It never failed, except as in gap 14.

### Gaps for the owner to decide
Each was seen, and the worst is first. `bio` has 30 bytes, and the school `a` wants it.

8. **An inventory that's sent for the wrong school can't be taken back.** `a` has just edition 1,
   and `b`, the next stop, has 1 and 2. A courier swaps their inventories in a check-in, and then
   sends them the right way round. `a`'s own is `not_newer`. So edition 2 stays `confirmed` at `a`,
   and the next drive doesn't carry it and tells `a` to remove edition 1. Only the stop's own check
   saves that copy. Should a librarian be able to discard an inventory?
9. **An inventory can confirm an edition that didn't exist when it was taken.** `a` has edition 1,
   and a draft that's numbered 2. Its inventory arrives 20 days later, just after the real edition 2
   is published. That's `confirmed` and isn't sent, and `a` is told to remove edition 1. The owner
   has said that a number is enough, but a moment earlier this item would have been ignored.
   Likewise, if bf3c3dd published editions 1 and 3, a stray 2 still has edition 1 removed.
10. **A failed install can block its own retry for good.** `a` has 40 bytes free, and `bio` is
    urgent. The install stops at 25 bytes, so the inventory has it incomplete, with 15 free. `bio`
    is then in `no_space`, and so is its next edition. No step deletes the partial file, though the
    disk would then have room. This is gap 6, but on a disk that was large enough.
11. **What's saved while the service's clock is ahead stays wrong once it's corrected.** With the
    clock a year ahead, report `bio`, which is urgent. Correct the clock. Three trips over 120 days
    each install it and bring back an `accepted` inventory that has it complete. It stays `overdue`
    and `damaged`, and each time keeps `chem` off a drive of 30. Reporting again keeps the false
    date. A trip that's packed under that clock, and checked in without an inventory, still holds
    back an urgent title 100 days later. README.md says only what a clock that's behind does.
12. **A title that always fails to install keeps the others off the drive.** `bio` is urgent, and
    every inventory has it incomplete, as it would if its sha256 were mistyped. Five trips in a row
    of a drive of 30 carry just `bio`, and leave out `chem`. No reply counts the failures.
13. **A drive that's never checked in holds a school's room without end.** `a` has 40 bytes free,
    and red is lost with `bio`. Edition 2, of 30 bytes, is published, and is urgent. A year later, a
    new inventory has no items and 40 free, but edition 2 is in `no_space`. Checking red in cures
    it, as README.md says, but `a`'s status no longer names that trip.
14. **Past trips fill the memory, and then a large route can't be packed.** With `STET_MEMORY=1G`,
    after 41 trips of 30 stops and 5,000 titles, each further one gets 500, `unsure`, and isn't
    saved. `GET /status` gets 500, `over_cpu`, even after a restart. A page of 10 schools, a route
    of one stop and an inventory still work, and with 1200M so does the whole page.
15. **One malformed item rejects every school's inventory in a check-in.** `b` lists a file of its
    own, with no `edition`. The answer is 400, naming that field, and `a`'s inventory isn't stored
    either. The courier has to edit or drop `b`'s, and send it all again.
