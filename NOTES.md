# Notes

## Open questions
- **Which edition is a second report about, once a newer one is probably delivered?** The ticket
  says both. Edition 1 is reported, 2 is published, red is packed with it for day 0, and the teacher
  reports again. The ticket's last line, on the earlier case 7, answers `edition` 1. Its rule, the
  latest edition that's complete, probably delivered or reported, gives 2. **The service answers
  2,** since otherwise a replacement that arrived broken couldn't be reported, and would be
  confirmed by red's inventory. Until red is expected there, it answers 1.
- **Should a teacher be able to name the edition?** They can't. If a school has 1 and 2, and a late
  drive has made 3 probably delivered, a report that's meant for 2 is about 3. Edition 2 then still
  counts as working, and a stop is told to remove 1.

## Rules that must always hold
1. A drive is never given more than it can hold.
2. A title that several stops need is on the drive once.
3. An old inventory that arrives late never replaces a newer one.
4. A school is never told to remove an edition until its own inventory shows a later edition
   completely installed, so it always keeps a copy that works. One that's reported damaged doesn't
   count.
5. Nothing is called confirmed unless the school's newest inventory shows it complete, and no damage
   report on it stands.
6. A title that never arrives is sent again, once its school has room for it. It doesn't stay
   "probably delivered" forever.
7. An urgent title never loses its place on the drive to one that isn't urgent. It counts as urgent
   only at the stops that chose it, and not where it has no space.
8. An inventory whose date was once found to be in the future never becomes a school's inventory.
9. An inventory whose time was never refused is accepted exactly when it isn't in the future and is
   newer than the school's stored one.
10. Beyond what was already promised, or is replaced in place, a stop never installs more than its
    school's room at packing.
11. An urgent title never loses room at a school to a non-urgent one that wasn't already promised.
12. A school's reserve is spent only on urgent titles and new editions.
13. A copy that's reported damaged is sent again, if the school still wants it and has room.
14. An inventory that was taken before a report never ends it, however late it arrives.
15. A reported copy isn't confirmed, and replaces no older edition, until a later inventory follows
    its repair or shows it missing or incomplete.
16. A bad copy of the current edition never keeps its own replacement out for good.
17. A school that follows its steps never deletes a good copy because of `install` or `discard`.

## Other rules
- Each person has their own request for a title. A teacher withdraws only theirs, and a librarian
  withdraws everyone's. Revoking a teacher's key leaves their requests, since the school still
  wants those titles.
- There's no quota on urgent requests. A librarian withdraws those that aren't warranted.
- Taking back an assignment or a request stops a title being sent. It never has a school delete it.
- An urgent request stops being urgent once the school has the edition that was current when it was
  made, or a later one, and is urgent again if the school loses it. An urgent assignment stays
  urgent until a librarian changes it.
- The school's clock orders its inventories, so rules 3, 14 and 15 hold as far as it's right.
- Of two inventories with the same time, to the millisecond, the first to arrive stays.
- An inventory is the school's whole list, so a title that it omits is missing. An item that the
  catalog doesn't have, or whose edition isn't published yet or was skipped, is ignored: it's never
  removed and replaces nothing. An edition that's listed as both complete and incomplete is
  incomplete.
- An edition's number is enough to know a file. By `complete`, a school vouches that the file is the
  one that we published.
- An item that was ignored doesn't count once the catalog has it, until a newer inventory lists it.
- Every edition before the one that a title entered the catalog with counts as published, since
  schools already hold those. So does a number that was skipped under a build that kept no history.
- Every courier is trusted for every school.
- An inventory from a school that's off the route counts like any other.
- With no word, a delivery is overdue 30 days after the route's last stop. A visit without an
  inventory is dated at its check-in, so until then it can make an overdue title probably delivered.
- If the inventory that a drive brings is from before it was packed, or is answered
  `dated_in_future`, the visit counts as one without an inventory.
- A check-in that's rejected as a whole refuses no time. Nor does a refusal count if it was made by
  a build that didn't remember them.
- Removal takes a second trip: the drive that brings an edition never removes the one before. Old
  editions are removed even if the title is no longer assigned. Every drive that stops there repeats
  a removal until an inventory shows it done.
- If this service's own clock is behind, a true inventory's time can be refused for good like any
  other. Refused times have no quota.
- A stop's `install` and `remove` are set at packing, except that a removal is left out while
  the school's newest inventory doesn't have its replacement complete, or that's reported damaged.
  The trip's `removals` still counts it. Those already on a drive can't be recalled, so they tell
  the school to check that a replacement is still complete before it removes an edition.
- If a title is on a drive anyway, every stop that wants it and hasn't confirmed it installs it,
  unless it has no space there.
- A drive is packed for the needs, the disks and its own capacity as they are when its trip is
  saved, including any request that was made while it was being packed.
- Waiting doesn't move a title up in the order of packing.
- A school whose stored inventory has no `free_bytes` has no limit, whatever its reserve. A
  `free_bytes` or `reserve_bytes` of null is the same as one that's omitted.
- If a stop was reported skipped and a later check-in says that it was made, its promises count
  again, until the school has an inventory from that visit or later.
- A promised edition takes its full size even if a bad copy is installed. An old edition isn't
  removed to make room for its replacement, so a disk has to hold both for a while.
- Room that's taken by a title that's then left off the drive isn't given to another on that trip.
- No room is saved for an urgent title that can't go yet, so rule 11 holds within one packing and
  not across several.
- A stop's `no_space` is fixed at packing, even if a copy in it is later installed and reported, and
  is in the order of ids. A trip that was packed by a build without `discard` discards nothing.
- Trips that were packed by a build that didn't plan for disks keep the order of their `install`,
  have an empty `no_space`, and make promises like any other.
- Titles may fill a drive's whole capacity, so the librarian allows for spare room when setting it.
- A title is never split between drives. One that's larger than the drive is listed as left out.
- A drive with nothing to carry can still go, to remove old editions and collect inventories.
- A drive that's out can't be packed again or given another capacity. A route has a school once.
- A damage report outlasts a new edition. The damaged one then still meets no urgent request,
  replaces no older edition, and gives the new one no claim on the reserve.
- If this service's clock has been set back, a report is still dated no earlier than the stored
  inventory, or than the report that it renews.
- A title can be reported damaged even if the school no longer wants it. A report can't be
  withdrawn, so a mistaken one costs a resend. Only a current edition that's wanted is sent, so a
  report on any other stands until an inventory shows that copy missing or incomplete, or follows a
  repair that was already packed.
- A check-in's visits count in the order that they're listed. A report that one of them ends stays
  ended, even if another, or a later check-in, dates that stop's visit before the report.
- Titles, collections, schools, drives and trips are never deleted. Past trips are kept for good, in
  memory, where one with 5,000 titles for each of 30 stops takes about 17 MB.
