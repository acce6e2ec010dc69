# Library Updates by Courier

An HTTP service that plans what traveling drives carry to school libraries with no internet
connection. Librarians assign collections, and teachers request titles. The service packs a drive
for its route, writes instructions for each stop, and learns what arrived from the inventories that
come back, however late. It keeps the plans, and not the files themselves.

## Running it

    stet build
    LIBRARIAN_TOKENS=saraa:[REDACTED] tmp/main

`LIBRARIAN_TOKENS` is a comma-separated list of `name:token` pairs. The server listens on `HOST` and
`PORT` (127.0.0.1:8080), and keeps its data in `DATA` (data/). When you deploy it, set `HOSTS` to
the names that it answers to.

## A first trip

In another shell, with curl and Python:

```sh
api() {
  curl -s -X "$1" "127.0.0.1:8080$2" -H 'Authorization: Bearer [REDACTED]' \
    -H 'Content-Type: application/json' ${3:+-d} ${3:+"$3"}; echo
}

api PUT /titles/math-5 '{"name": "Математик 5", "edition": 2, "bytes": 40000000,
  "sha256": "9f86d081884c7d659a2feaa0c55ad015a3bf4f1b2b0b822cd15d6c15b0f00a08"}'
api PUT /collections/grade-5 '{"name": "Grade 5", "titles": ["math-5"]}'
api PUT /schools/tsengel '{"name": "Цэнгэл"}'
api PUT /schools/tsengel/collections/grade-5 '{}'
api PUT /drives/red '{"capacity": 64000000000}'

pack() {
  api POST /trips '{"drive": "red", "route": [{"school": "tsengel", "in_days": 3}]}' |
    python3 -c 'import json, sys; print(json.load(sys.stdin)["id"])'
}

trip=$(pack)
api GET /trips/$trip/stops/tsengel    # install edition 2
api POST /trips/$trip/check-in '{"visits": [{"school": "tsengel", "inventory": {
  "taken_at": "'$(date -u +%FT%TZ)'",
  "items": [{"title": "math-5", "edition": 1, "complete": true},
            {"title": "math-5", "edition": 2, "complete": true}]}}]}'
api GET /schools/tsengel/status       # confirmed
api GET /trips/$(pack)/stops/tsengel  # remove edition 1
```

## Routes

Everyone sends a bearer token. Librarians may use every route, and issue the others' keys. A teacher
reaches only their own school.

| Route | Who else | What it does |
|-|-|-|
| `PUT /titles/:id` | | Adds a title or a later edition: `{name, edition, bytes, sha256}` |
| `PUT /collections/:id` | | Sets a collection: `{name, titles}` |
| `GET /titles`, `/collections`, and each with `/:id` | all | Shows the catalog |
| `PUT /schools/:school` | | Adds or changes a school: `{name, reserve_bytes?}` |
| `GET /schools` | courier | Lists the schools |
| `GET /schools/:school` | all | Shows a school, its reserve and its collections |
| `PUT`, `DELETE /schools/:school/collections/:collection` | | Assigns a collection: `{urgent?}` |
| `PUT`, `DELETE /schools/:school/requests/:title` | teacher | Requests a title: `{urgent?}` |
| `GET /schools/:school/requests` | all | Lists the requests |
| `POST /schools/:school/damaged/:title` | teacher | Reports that the school's copy is damaged: `{}` |
| `GET /schools/:school/status` | all | Shows each title's status, or just `?status=overdue` |
| `POST /schools/:school/inventory` | courier | Takes an inventory without a trip: `{taken_at, items, free_bytes?}` |
| `GET /status` | courier | Counts each school's titles by status |
| `PUT /drives/:id` | | Adds a drive: `{capacity}`, in bytes |
| `GET /drives`, `/drives/:id` | courier | Shows drives, and the trip that each is out on |
| `POST /trips` | | Packs a drive: `{drive, route: [{school, in_days}]}` |
| `GET /trips`, `/trips/:id` | courier | Shows trips. One trip has its `contents`, and what's `left_out` |
| `GET /trips/:id/stops/:school` | courier | Gives a stop's instructions, to save on the drive |
| `POST /trips/:id/check-in` | courier | Takes `{visits: [{school, inventory?}]}`, and frees the drive |
| `POST /keys` | | Issues a token, shown once: `{name, role, school?}`, for a `courier` or a `teacher` |
| `GET /keys`, `DELETE /keys/:id` | | Lists and revokes keys |

A list is `{items, next}`, and takes `?limit=` and `?from=NEXT`. An error is `{error, message,
field?}`. Send an `idempotency-key` header to make a retry safe. `GET /healthz` needs no token.

A stop that a check-in doesn't list was skipped. So to call off a trip, or to write off a lost
drive, check in with `{"visits": []}`. A trip can be checked in again, if its drive turns up or its
inventories don't fit in one request. Each inventory's `result` is `accepted`, `not_newer` or
`dated_in_future`.

Once an inventory has been answered `dated_in_future`, so is every inventory for that school with
the same time, to the millisecond. That's for good, on any trip and whatever its items.

| Status | Meaning | Packed? |
|-|-|-|
| `waiting` | No drive has taken this edition to the school | yes |
| `in_transit` | A drive is on its way | if it's urgent, and this drive gets there sooner |
| `probably_delivered` | The drive has been, or should have, and no inventory says either way | no |
| `overdue` | The stop was skipped, an inventory since lacks it, there's no word 30 days after the route's last stop, or it's reported damaged and that stop isn't a repair | yes |
| `confirmed` | The newest inventory has the current edition complete, and it isn't reported damaged | no |

A title that the table says to pack is *due*. Each stop first chooses the due titles that its disk
can hold. They're then packed in order of how many stops chose them as urgent, then how many chose
them at all, and then smallest first. One that doesn't fit is passed over for the next. A stop's
`install` lists its urgent titles first, and each part by id.

## Planning for a school's disk

An inventory may have `free_bytes`, from 0 to 10^15. A school whose stored inventory has none has no
limit. To avoid packing a first drive blind, send an inventory without a trip. It's judged as in a
check-in, records no visit, and is answered with `{school, result, unknown_items}`.

**Free space can be weeks old.** The service allows for what it has sent since, but not for anything
else that has been put on the disk, so an install can still fail. A school's `reserve_bytes`, which
starts at 0 and stays if omitted, keeps some space for urgent titles and new editions. No room is
saved for an urgent title that can't go yet, as when it's larger than the drive. A librarian can
raise the reserve to keep room for it.

An edition is *promised* while a stop installs it and the stored inventory doesn't have it complete.
That stop's promise ends when it's checked in as skipped, or the stored inventory is from its
checked-in visit or later. Time alone ends none. A school's *room* is its free space less its
promised editions. A removal gives none until an inventory shows it.

A stop chooses its urgent titles, then those of which it has an earlier edition complete, and then
the rest, which have to leave the reserve. Each group goes smallest first, and then by id. An
edition that's promised, replaced in place (see below) or larger than the drive is chosen, and takes
no room. A title that doesn't fit is in that stop's `no_space`, as `{title, edition, bytes,
urgent}`, and isn't installed there even if it's on the drive. It keeps its status, and is sent when
there's room. If no stop chose it, it's in neither `contents` nor `left_out`, so look at the
`no_space` count in each of a trip's `stops`.

A partial file's size isn't known, so its retry needs full room. A stop's `discard` has each edition
in its `no_space` that the stored inventory listed as incomplete at packing, as `{title, edition}`
in order of id. One is left out while the stored inventory has it complete, and the school deletes
it only if it's still incomplete. That gives no room until an inventory shows it, so the retry takes
another trip. **A partial file of an older edition isn't discarded.** Like a damaged one, it waits
until its replacement is complete, and on a full disk it can keep that replacement out.

Both status routes give `free_bytes`, `room_bytes` and `short_bytes` for a school that has a limit.
`short_bytes` is how much more disk it needs for its promised editions, the other titles that it
wants and hasn't confirmed, and its reserve. A copy that's replaced in place adds nothing.

## Reporting a damaged copy

A report is about the title's latest edition that the stored inventory has complete, that's probably
delivered there, or on which a report stands. It's answered with `{school, title, edition,
reported_at}`, or if there's no such edition with 409, `not_installed`. Reporting again renews its
time. A report doesn't request the title.

A stop is a *repair* if it installs the reported edition there, and its `expected_at` and any
checked-in visit are both later than the report, to the millisecond. A report ends, for good, once
the stored inventory was taken after it, and either doesn't list that edition as complete, or is
from a repair's checked-in visit or later. While it stands:
- That edition counts as incomplete there, for its status and its urgency, and no older edition is
  removed for it. If it's the current one, the school's status shows `damaged: true`.
- Every delivery of it that isn't a repair is `overdue`, though that ends no promise of room. **A
  late drive may thus cause one needless resend,** if it was expected before the report and came
  after it.
- If the stored inventory lists the copy as complete, it's *replaced in place*, and takes no room.

Each stop's `steps` say to install a file unless the copy there matches its sha256, first deleting a
bad copy of that same edition. If the inventory after a repair lists the copy as complete while it's
still damaged, it's `confirmed` again, and has to be reported again.

## Limits

- **A teacher can't name the edition.** A report that's meant for one can land on a later one that's
  probably delivered. The broken one then still counts as working, so a stop may be told to remove
  the one before it. The answer's `edition` says which one was reported.
- **A school's fast clock is believed.** An inventory that's dated ahead is refused only if it first
  arrives before its date. Otherwise it can replace a truly newer one, or end a damage report. One
  from a clock that has fallen back may be answered `not_newer`. Set the school's clock, and send
  the items again with the true time. Every stop's `steps` ask for the clock to be checked.
- **An edition's number is enough,** even in an inventory from before that edition was published. By
  `complete`, a school vouches that its file is the one that was published, so a draft with the same
  number is confirmed. Give an edition a number that no draft has had.
- **A report or a trip that's saved while the service's clock is ahead keeps its false date.** No
  inventory can end that report before then, and that trip's deliveries become overdue late. While
  the clock is behind, a true inventory's time can be refused for good. Keep the clock right.
- **An inventory that's sent for the wrong school stays until a later one comes.** Send the right
  one with a later time.
- **A lost drive holds room at its schools until it's checked in.** `GET /drives` names its trip, so
  check that in with no visits. A drive that's written off and then turns up can overfill a disk,
  since its room may have gone to other titles. The school's `short_bytes` shows that.
- **A title that always fails to install is sent every time,** and can keep others off the drive.
  Publish a corrected edition, or take back its assignments and requests.
- **One malformed item rejects a whole check-in.** The error's `field` names it. Correct it or leave
  that inventory out, and send the check-in again.
- **Past trips stay in memory, and once that's full a large route can't be packed.** One with 5,000
  titles for each of 30 stops takes about 17 MB. They can't be deleted, so give the service more
  memory, and raise `STET_MEMORY` if it's set.

There can be 5,000 each of titles, schools and drives, 1,000 collections and 100,000 keys. A school
has up to 100 collections and 10,000 requests, and a route 30 stops within 180 days. A check-in has
up to 16 MiB and 100 visits, with 20,000 items in each inventory. An inventory without a trip may be
as large. Packing the largest route takes about two seconds, or up to four if the needs change
meanwhile and it's planned again. Other writes then wait for over a second.

## What's proved, and what's tested

The rules are numbered as in NOTES.md. The proofs assume that the store's own code works, and cover
calls that don't panic. A *working* edition is one that the school's stored inventory has complete,
and on which no damage report stands. The proofs take the school's word for what's complete, and go
by its clock for when an inventory was taken.

### Proved for every route
These hold for any change to the stored data, including one by a route that's added later.
- A drive that's out can hold what its trip carries, and no title is on it twice (1, 2). Its load
  and its capacity don't change until it has checked in, and that trip never goes out again.
- A school's stored inventory is only ever replaced by one with a later time (3).
- A time that has been refused for a school stays refused, and no inventory with that time ever
  becomes the school's (3).
- A stop is stored with a removal only if, when the drive is packed, that school has a later edition
  of the title working (4). It's stored with a discard only if the school's inventory then lists
  that edition as incomplete (4).
- A damage report is never dropped, and its time never goes back. So only an inventory with a later
  time can end it (9).
- A title's edition never goes back, and never comes to mean another file.
- No title, collection, school, drive or trip is deleted.

### Proved of the functions that the routes call
**Publishing** (`titles.save`, rule 4). A later edition makes its own number count as published, and
none that it skips. This assumes that nothing else changes a title's edition or its history.

**A check-in** (`check_in.record`, rules 3 to 6). package.stet lets no other module make
an inventory.
- It's accepted exactly when its trip and its schools are known.
- A school's inventory stays as it was, or becomes one that was sent for that school, under that
  one's own time to the millisecond and with its free space. It has just the published editions that
  were listed, and one is complete exactly when every item for it says so. Editions from before a
  title entered the catalog count as published.
- An inventory from the future isn't stored, and its time is refused for that school. No other time
  is newly refused.
- An inventory is judged `dated_in_future` exactly when it's from the future or its time has been
  refused, and then it isn't stored. Any other leaves the stored one at least as new.
- The trip ends, and each stop is made if a check-in has listed it, or else skipped.

**An inventory by either route** (`check_in.receive`, rule 3). It's accepted and stored
exactly when it isn't from the future, its time was never refused and it's newer than the stored
one. It changes no visit, and nothing of another school's.

**The end of a report** (`check_in.receive` and `check_in.save_visit`, rule 9). Storing an
inventory or a visit ends a report exactly when the stored inventory is then from after it, and
either doesn't have that edition complete, or is from a repair's checked-in visit or later. Neither
brings back a report that had ended. That a check-in saves each visit that way is only tested.

**A damage report** (`damage.record` and `trips.damaged_copies_are_chosen`, rules 6 and 9).
- For a known title, it's accepted exactly when some edition is complete in the stored inventory, is
  probably delivered or has a report standing, and it's about the latest of those. It then stands,
  is dated no earlier than the service's clock, and reports no other copy.
- While it stands on the current edition, and the school wants the title, a new stop there chooses
  it, unless it has no space or an earlier delivery is still open. It always has space if the stored
  inventory lists it as complete (6). A delivery is *open* until its deadline passes, its stop is
  skipped, or the stored inventory is from its checked-in visit or later. While a report stands, only
  a repair is open.

**A school's needs** (`needs.of_school`, rules 5 to 7).
- Each assigned or requested title is there once, in its current edition. It's urgent exactly when
  an assignment, or a request that hasn't been met, says so.
- It's confirmed exactly when that edition is working.
- Otherwise it has the status of the most hopeful stop that brings that edition to that school, or
  is waiting if there's none. It's in transit or probably delivered only while such a delivery is
  open.

**A school's disk** (`space.of_school`, `trips.plan` and `trips.stops_fit_their_disks`, rules 7 and
8). These are about one packing, and go by the stored inventory and the damage reports.
- A school has a limit exactly when that has `free_bytes`. Its promised editions are just those
  described above, each once and at the size that a trip packed it with.
- What a stop installs, beyond what was promised or is replaced in place, fits in its school's room.
  If any of that is neither urgent nor a new edition, it also leaves the reserve.
- A title has no space only if it's due, isn't promised, replaced in place or larger than the drive,
  and wouldn't fit even without the later groups. So an urgent title only loses room to other urgent
  ones, and to promised editions. At a school with no limit, every title has space.

**A trip** (`trips.plan` and `trips.save`, rules 2, 6 and 7).
- A route can be planned exactly when its drive and its schools are known, each school is there once
  and its days are in order. Each stop then has that school's needs.
- A title is packed only if some stop chose it. Each has the right count of stops that chose it, and
  of those that need it urgently. That a stop chooses just the titles that are due and have space
  there is only tested, apart from the rule for damaged copies above.
- A title that a stop chose is installed there, or is listed as left out. One that's left out
  wouldn't fit even without all the less urgent and less needed ones. So a title that's urgent where
  it was chosen only loses its place to other urgent ones.
- A stop installs just those titles on the drive that its school wants, hasn't confirmed and has
  space for. Its deadline is 30 days after the route's last stop.

**Removals** (`trips.save` and `planning.stop_for`, rule 4). A stop removes an edition only if the
school has a later one working, and never removes the replacement for another. That it removes every
such edition is proved of the function that lists them. Giving that function the school's inventory
is only tested.

**Discards** (`trips.save` and `trip_views.instructions`, rules 4 and 6). A stop discards just the
editions in its `no_space` that the stored inventory lists as incomplete, and is shown just those of
them that the newest one doesn't have complete. If a file has been completed since, only the stop's
own check protects it, as it does a good copy that's in `install`.

**Replies** (`trip_views`, `tracking.need_view`). A trip's `contents` are its stored load, and a
stop's `install` is its stored one. Its `remove` has just those stored removals whose replacement is
working (4). The inventory can be weeks old, so if the copy has broken since and nobody reported it
before the instructions were saved on the drive, only the stop's own check protects the old edition.
A title is shown with its need's status and urgency.

**Access** (`access.school_to_read`, `access.requester_name`). These admit a teacher to their own
school alone, and the first's refusal doesn't depend on what's stored about another school.

### Checked at run time
The limits on how many titles, collections, schools, drives, keys, assignments and requests there
may be are checked at every change. So is the rule that a drive is out on one trip at a time.

### Only tested
- That each handler gives those functions the right request, caller and time, and sends what they
  return. That includes saving assignments and requests, reading and writing JSON, and the counts by
  status. Generated runs compare loads, instructions, inventories' results, statuses and each disk's
  numbers with a plain model.
- That a check-in dates each visit by the right time, and never by a refused one. That date decides
  when a failed delivery is overdue, and when its promise ends.
- That a check-in's reply gives the right `result`, `unknown_items` and `skipped`.
- That a trip is planned again if the needs, a disk or the drive's capacity change, or a copy is
  reported damaged, while it's being packed.
- That a report is dated no later than it should be, and that a status shows that school's reports
  as `damaged`.
- That the smaller of two equally needed titles goes first, on a drive and within a stop's groups.
- `short_bytes`, the order of `install` and `discard`, showing `left_out`, and saving and showing
  `no_space`.
- That data from before disks were planned for, or reports waited for a repair, still opens, and
  that its ended reports stay ended.
- Signing in, which roles may use each route, and who may withdraw a request. A test in two worlds
  checks that no reply tells a teacher whether another school exists, or what it has requested,
  holds or has reported. That's with no trip packed in between, since what other schools need does
  affect what a drive brings.
- Crashes, races and the largest inputs.
- That every school ends up with the latest editions and never loses its working copy, in generated
  journeys with failed installs, damaged copies, lost drives and drafts that are never published.
  Their damaged copies look complete in inventories, and some have disks that only just hold the
  titles (6, 9).
