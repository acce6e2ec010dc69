# Notes

## Rules that must always hold
1. A drive is never given more than it can hold.
2. A title that several stops need is on the drive once.
3. An inventory becomes a school's exactly when it's newer than the stored one, isn't from the
   future, and has a time that was never refused for that school. So an old one that arrives late
   never replaces a newer one, and a date that was once found to be false stays refused.
4. A school that follows its steps keeps a copy that works. It's told to remove an edition only once
   its own inventory shows a later one complete, on which no damage report stands, and it never
   deletes a good copy because of `install` or `discard`.
5. Nothing is called confirmed unless the school's newest inventory shows it complete, and no damage
   report on it stands.
6. A title that never arrives, or whose copy is reported damaged, is sent again if the school still
   wants it and has room. It doesn't stay "probably delivered" forever, and a bad copy of the
   current edition never keeps its own replacement out for good.
7. Within one packing, an urgent title never loses its place on the drive to one that isn't urgent,
   or its room at a school, unless that room was already promised. On the drive, it counts as urgent
   only at the stops that chose it, and not where it has no space.
8. Beyond what was already promised, or is replaced in place, a stop never installs more than its
   school's room at packing, and spends the reserve only on urgent titles and new editions.
9. A damage report stands until an inventory that was taken after it follows its repair, or shows
   the copy missing or incomplete. One that was taken before it never ends it, however late it
   arrives.

## Other rules
### Requests and keys
- Each person has their own request for a title. A teacher withdraws only theirs, and a librarian
  withdraws everyone's. Revoking a teacher's key leaves their requests, since the school still
  wants those titles.
- There's no quota on urgent requests. A librarian withdraws those that aren't warranted.
- Taking back an assignment or a request stops a title being sent. It never has a school delete it.
- An urgent request stops being urgent once the school has the edition that was current when it was
  made, or a later one, and is urgent again if the school loses it. An urgent assignment stays
  urgent until a librarian changes it.
- Every courier is trusted for every school.

### Inventories and check-ins
- An inventory is the school's whole list, so a title that it omits is missing. An edition that's
  listed as both complete and incomplete is incomplete.
- An item that the catalog doesn't have, or whose edition isn't published yet or was skipped, is
  ignored: it's never removed and replaces nothing. It doesn't count once the catalog has it, until
  a newer inventory lists it.
- Every edition before the one that a title entered the catalog with counts as published, since
  schools already hold those. So does a number that was skipped under a build that kept no history.
- Of two inventories with the same time, to the millisecond, the first to arrive stays.
- An inventory from a school that's off the route counts like any other.
- A visit without an inventory is dated at its check-in, so until the delivery's deadline it can
  make an overdue title probably delivered. A visit counts as one of those if its inventory is from
  before the drive was packed, or is answered `dated_in_future`.
- A check-in that's rejected as a whole refuses no time.
- A check-in's visits count in the order that they're listed. A damage report that one of them ends
  stays ended, even if another, or a later check-in, dates that stop's visit before the report.

### Packing
- A route has a school once. A drive with nothing to carry can still go, to remove old editions and
  collect inventories.
- A drive is packed for the needs, the disks and its own capacity as they are when its trip is
  saved, including any request that was made while it was being packed.
- Titles may fill a drive's whole capacity, so the librarian allows for spare room when setting it.
- A title is never split between drives. One that's larger than the drive is listed as left out.
- Waiting doesn't move a title up in the order of packing.
- If a title is on a drive anyway, every stop that wants it and hasn't confirmed it installs it,
  unless it has no space there.

### A stop's instructions
- Removal takes a second trip: the drive that brings an edition never removes the one before. Old
  editions are removed even if the title is no longer assigned. Every drive that stops there repeats
  a removal until an inventory shows it done.
- A stop's `install`, `remove` and `no_space` are set at packing, and `no_space` is in the order of
  ids. But a removal is left out while the school's newest inventory doesn't have its replacement
  complete, or that's reported damaged. The trip's `removals` still counts it.

### A school's disk
- A `free_bytes` or `reserve_bytes` of null is the same as one that's omitted.
- If a stop was skipped and a later check-in says that it was made, its promises count again, until
  the school has an inventory from that visit or later.
- A promised edition takes its full size even if a bad copy is installed. An old edition isn't
  removed to make room for its replacement, so a disk has to hold both for a while.
- Room that's taken by a title that's then left off the drive isn't given to another on that trip.

### Damage reports
- A report outlasts a new edition. The damaged one then still meets no urgent request, replaces no
  older edition, and gives the new one no claim on the reserve.
- If this service's clock has been set back, a report is still dated no earlier than the stored
  inventory, or than the report that it renews.
- A title can be reported damaged even if the school no longer wants it. A report can't be
  withdrawn, so a mistaken one costs a resend. Only a current edition that's wanted is sent, so a
  report on any other stands until an inventory shows that copy missing or incomplete, or follows a
  repair that was already packed.
