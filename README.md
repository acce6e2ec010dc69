# Library Updates by Courier

An HTTP service that plans what traveling drives carry to school libraries with no internet
connection. Librarians assign collections, and teachers request titles. The service packs a drive
for its route, writes instructions for each stop, and learns what arrived from the inventories that
come back, however late. It keeps the plans, and not the files themselves.

A librarian can rely on a drive holding what's packed for it, on a late inventory never replacing a
newer one, and on a school being told to remove an edition only once it has a later one that works.
[What's proved, and what's tested](#whats-proved-and-whats-tested) has the whole list, and
[Limits](#limits) says what the service can't know or put right.

## Running it

Build the server and start it, with a token of your own in place of this one:

    stet build
    LIBRARIAN_TOKENS=saraa:[REDACTED] tmp/main

`LIBRARIAN_TOKENS` is a comma-separated list of `name:token` pairs. The server listens on `HOST` and
`PORT` (127.0.0.1:8080), and keeps its data in `DATA` (data/). When you deploy it, set `HOSTS` to
the names that it answers to.

## A first trip

This publishes a textbook, assigns it to a school and packs a drive for it. The drive then checks in
with the school's *inventory*, which is the list of files on its server, and the next drive has the
old edition removed. Run it in another shell, with curl and Python, and the same token.

```sh
api() {
  curl -s -X "$1" "127.0.0.1:8080$2" -H 'Authorization: Bearer [REDACTED]' \
    -H 'Content-Type: application/json' ${3:+-d} ${3:+"$3"}; echo
}

api PUT /titles/math-5 '{"name": "Математик 5", "edition": 2, "bytes": 40000000,
  "sha256": "9f86d081884c7d659a2feaa0c55ad015a3bf4f1b2b0b822cd15d6c15b0f00a08"}'
api PUT /collections/grade-5 '{"name": "Grade 5", "titles": ["math-5"]}'
api PUT /schools/tsengel '{"name": "Цэнгэл"}'
api PUT /schools/tsengel/collections/grade-5 '{}'
api PUT /drives/red '{"capacity": 64000000000}'

pack() {
  api POST /trips '{"drive": "red", "route": [{"school": "tsengel", "in_days": 3}]}' |
    python3 -c 'import json, sys; print(json.load(sys.stdin)["id"])'
}

trip=$(pack)
api GET /trips/$trip/stops/tsengel    # The school is told to install edition 2.
api POST /trips/$trip/check-in '{"visits": [{"school": "tsengel", "inventory": {
  "taken_at": "'$(date -u +%FT%TZ)'",
  "items": [{"title": "math-5", "edition": 1, "complete": true},
            {"title": "math-5", "edition": 2, "complete": true}]}}]}'
api GET /schools/tsengel/status       # The title is confirmed.
api GET /trips/$(pack)/stops/tsengel  # The school is told to remove edition 1.
```

## Routes

Everyone sends a bearer token. Librarians may use every route, and issue the others' keys. A teacher
reaches only their own school.

| Route | Who else | What it does |
|-|-|-|
| `PUT /titles/:id` | | Adds a title or a later edition: `{name, edition, bytes, sha256}` |
| `PUT /collections/:id` | | Sets a collection: `{name, titles}` |
| `GET /titles`, `/collections`, and each with `/:id` | all | Shows the catalog |
| `PUT /schools/:school` | | Adds or changes a school: `{name, reserve_bytes?}` |
| `GET /schools` | courier | Lists the schools |
| `GET /schools/:school` | all | Shows a school, its reserve and its collections |
| `PUT`, `DELETE /schools/:school/collections/:collection` | | Assigns a collection: `{urgent?}` |
| `PUT`, `DELETE /schools/:school/requests/:title` | teacher | Requests a title: `{urgent?}` |
| `GET /schools/:school/requests` | all | Lists the requests |
| `POST /schools/:school/damaged/:title` | teacher | Reports that the school's copy is damaged: `{}` |
| `GET /schools/:school/status` | all | Shows each title's status, or just `?status=overdue` |
| `POST /schools/:school/inventory` | courier | Takes an inventory without a trip: `{taken_at, items, free_bytes?}` |
| `GET /status` | courier | Counts each school's titles by status |
| `PUT /drives/:id` | | Adds a drive: `{capacity}`, in bytes |
| `GET /drives`, `/drives/:id` | courier | Shows drives, and the trip that each is out on |
| `POST /trips` | | Packs a drive: `{drive, route: [{school, in_days}]}` |
| `GET /trips`, `/trips/:id` | courier | Shows trips. One trip has its `contents`, and what's `left_out` |
| `GET /trips/:id/stops/:school` | courier | Gives a stop's instructions, to save on the drive |
| `POST /trips/:id/check-in` | courier | Takes `{visits: [{school, inventory?}]}`, and frees the drive |
| `POST /keys` | | Issues a token, shown once: `{name, role, school?}`, for a `courier` or a `teacher` |
| `GET /keys`, `DELETE /keys/:id` | | Lists and revokes keys |

A list is `{items, next}`, and takes `?limit=` and `?from=NEXT`. An error is `{error, message,
field?}`. Send an `idempotency-key` header to make a retry safe. `GET /healthz` needs no token.

## Trips and check-ins

A stop that a check-in doesn't list was skipped. So to call off a trip, or to write off a lost
drive, check in with `{"visits": []}`. A trip can be checked in again, if its drive turns up or its
inventories don't fit in one request. Each inventory's `result` is `accepted`, `not_newer` or
`dated_in_future`.

Once an inventory has been answered `dated_in_future`, so is every inventory for that school with
the same time, to the millisecond. That's for good, on any trip and whatever its items.

The service keeps each school's newest inventory, and gives each title that it wants a status.

| Status | Meaning | Packed? |
|-|-|-|
| `waiting` | No drive has taken this edition to the school | yes |
| `in_transit` | A drive is on its way | if it's urgent, and this drive gets there sooner |
| `probably_delivered` | The drive has been, or should have, and no inventory says either way | no |
| `overdue` | The stop was skipped, an inventory since lacks it, there's no word 30 days after the route's last stop, or it's reported damaged and that stop isn't a repair | yes |
| `confirmed` | The newest inventory has the current edition complete, and it isn't reported damaged | no |

A title that the table says to pack is *due*. Each stop first chooses the due titles that its disk
can hold. They're then packed in order of how many stops chose them as urgent, then how many chose
them at all, and then smallest first. One that doesn't fit is passed over for the next. A stop's
`install` lists its urgent titles first, and each part by id.

## Planning for a school's disk

An inventory may have `free_bytes`, from 0 to 10^15. A school whose stored inventory has none has no
limit. To avoid packing a first drive blind, send an inventory without a trip. It's judged as in a
check-in, records no visit, and is answered with `{school, result, unknown_items}`.

**Free space can be weeks old.** The service allows for what it has sent since, but not for anything
else that has been put on the disk, so an install can still fail. A school's `reserve_bytes`, which
starts at 0 and stays if omitted, keeps some space for urgent titles and new editions. No room is
saved for an urgent title that can't go yet, as when it's larger than the drive. A librarian can
raise the reserve to keep room for it.

An edition is *promised* while a stop installs it and the stored inventory doesn't have it complete.
That stop's promise ends when it's checked in as skipped, or the stored inventory is from its
checked-in visit or later. Time alone ends none. A school's *room* is its free space less its
promised editions. A removal gives none until an inventory shows it.

A stop chooses its urgent titles, then those of which it has an earlier edition complete, and then
the rest, which have to leave the reserve. Each group goes smallest first, and then by id. An
edition that's promised, replaced in place (see below) or larger than the drive is chosen, and takes
no room. A title that doesn't fit is in that stop's `no_space`, as `{title, edition, bytes,
urgent}`, and isn't installed there even if it's on the drive. It keeps its status, and is sent when
there's room. If no stop chose it, it's in neither `contents` nor `left_out`, so look at the
`no_space` count in each of a trip's `stops`.

A partial file's size isn't known, so its retry needs full room. A stop's `discard` has each edition
in its `no_space` that the stored inventory listed as incomplete at packing, as `{title, edition}`
in order of id. One is left out while the stored inventory has it complete, and the school deletes
it only if it's still incomplete. That gives no room until an inventory shows it, so the retry takes
another trip. **A partial file of an older edition isn't discarded.** Like a damaged one, it waits
until its replacement is complete, and on a full disk it can keep that replacement out.

Both status routes give `free_bytes`, `room_bytes` and `short_bytes` for a school that has a limit.
`short_bytes` is how much more disk it needs for its promised editions, the other titles that it
wants and hasn't confirmed, and its reserve. A copy that's replaced in place adds nothing.

## Reporting a damaged copy

A report is about the title's latest edition that the stored inventory has complete, that's probably
delivered there, or on which a report stands. It's answered with `{school, title, edition,
reported_at}`, or if there's no such edition with 409, `not_installed`. Reporting again renews its
time. A report doesn't request the title.

A stop is a *repair* if it installs the reported edition there, and its `expected_at` and any
checked-in visit are both later than the report, to the millisecond. A report ends, for good, once
the stored inventory was taken after it, and either doesn't list that edition as complete, or is
from a repair's checked-in visit or later. While it stands:
- That edition counts as incomplete there, for its status and its urgency, and no older edition is
  removed for it. If it's the current one, the school's status shows `damaged: true`.
- Every delivery of it that isn't a repair is `overdue`, though that ends no promise of room. **A
  late drive may thus cause one needless resend,** if it was expected before the report and came
  after it.
- If the stored inventory lists the copy as complete, it's *replaced in place*, and takes no room.

Each stop's `steps` say to install a file unless the copy there matches its sha256, first deleting a
bad copy of that same edition. If the inventory after a repair lists the copy as complete while it's
still damaged, it's `confirmed` again, and has to be reported again.

## Limits

- **A teacher can't name the edition.** A report that's meant for one can land on a later one that's
  probably delivered. The broken one then still counts as working, so a stop may be told to remove
  the one before it. The answer's `edition` says which one was reported.
- **A school's fast clock is believed.** An inventory that's dated ahead is refused only if it first
  arrives before its date. Otherwise it can replace a truly newer one, or end a damage report. One
  from a clock that has fallen back may be answered `not_newer`. Set the school's clock, and send
  the items again with the true time. Every stop's `steps` ask for the clock to be checked.
- **An edition's number is enough,** even in an inventory from before that edition was published. By
  `complete`, a school vouches that its file is the one that was published, so a draft with the same
  number is confirmed. Give an edition a number that no draft has had.
- **A report or a trip that's saved while the service's clock is ahead keeps its false date.** No
  inventory can end that report before then, and that trip's deliveries become overdue late. While
  the clock is behind, a true inventory's time can be refused for good. Keep the clock right.
- **An inventory that's sent for the wrong school stays until a later one comes.** Send the right
  one with a later time.
- **A lost drive holds room at its schools until it's checked in.** `GET /drives` names its trip, so
  check that in with no visits. A drive that's written off and then turns up can overfill a disk,
  since its room may have gone to other titles. The school's `short_bytes` shows that.
- **A title that always fails to install is sent every time,** and can keep others off the drive.
  Publish a corrected edition, or take back its assignments and requests.
- **One malformed item rejects a whole check-in.** The error's `field` names it. Correct it or leave
  that inventory out, and send the check-in again.
- **Past trips stay in memory, and once that's full a large route can't be packed.** One with 5,000
  titles for each of 30 stops takes about 17 MB. They can't be deleted, so give the service more
  memory, and raise `STET_MEMORY` if it's set.

There can be 5,000 each of titles, schools and drives, 1,000 collections and 100,000 keys. A school
has up to 100 collections and 10,000 requests, and a route 30 stops within 180 days. A check-in has
up to 16 MiB and 100 visits, with 20,000 items in each inventory. An inventory without a trip may be
as large. Packing the largest route takes about two seconds, or up to four if the needs change
meanwhile and it's planned again. Other writes then wait for over a second. All data is held in
memory as well as on disk.

## What's proved, and what's tested

What's *proved* has been checked by the compiler for every possible input. What's *only tested* has
been tried on chosen and generated cases. The numbers are those of the rules in NOTES.md.

The proofs take a school's word for which files are complete, and go by its clock for when an
inventory was taken. A copy *works* if the school's stored inventory has it complete and no damage
report on it stands. They assume that the store's own code is right, and cover calls that don't
panic.

### What a librarian can rely on
**A drive can hold what's packed for it, and has each title once (1, 2).** It's proved that its load
and its capacity don't change until it checks in, that a trip that has ended never goes out again,
and that the list that you fill the drive from is that load.

**A late inventory never replaces a newer one (3).** It's proved that an inventory is accepted
exactly when it's newer than the stored one, isn't from the future and has a time that was never
refused. A time is refused only for being in the future, and then for good. What's stored is what
was sent for that school: its time, its free space and the published editions that it lists.
Publishing an edition makes that number count, and none that it skips, as long as nothing else edits
the catalog.

**A school isn't told to delete its only working copy (4).** It's proved that a stop removes an
edition only if a later one works there, both when the drive is packed and whenever the instructions
are fetched. A stop discards exactly the partial files of editions that it has no space for, and
isn't shown one that a newer inventory has complete. An inventory can be weeks old, and instructions
on a drive can't be recalled, so if a file has changed since, only the check in the stop's own
`steps` protects it. That every replaced edition is removed in the end is only tested.

**Confirmed means that the school has it (5).** It's proved that a title is confirmed exactly when
its current edition works there. A school's needs have each assigned or requested title once, and
it's urgent exactly when an assignment, or a request that hasn't been met, says so. A title that
isn't confirmed has the status of its most hopeful delivery, or is waiting if there's none.

**A title that doesn't arrive is sent again (6).** It's proved that a title is in transit or
probably delivered only until its deadline, which is 30 days after the route's last stop, or until
its stop is skipped or an inventory from that visit or later lacks it. It's then due. A check-in for
a known trip and schools frees the drive, and marks each stop as made or skipped. A title that a
stop chooses is installed there or is listed as left out, and nothing is packed that no stop chose.
That a stop chooses just the titles that are due and have space is only tested, and so is the date
that a check-in gives each visit.

**Urgent titles come first (7).** It's proved that a title is left off a drive only if it wouldn't
fit even without all the less urgent and less needed ones. At a school, an urgent title loses room
only to other urgent ones and to promised editions. That the smaller of two equal titles goes first
is only tested.

**A school isn't sent more than its disk has room for (8).** It's proved, for each packing, that
what a stop installs fits in the school's room, apart from what was already promised or is replaced
in place. It leaves the reserve unless all of it is urgent or a new edition. A title is held back
only if it wouldn't fit even without those that choose after it, and never at a school with no
limit. The number in `short_bytes` is only tested.

**A damaged copy is sent again, and isn't trusted until it's repaired (6, 9).** It's proved that a
report is about the latest edition that's complete, probably delivered or already reported. It ends
exactly when an inventory from after it follows a repair, or shows the copy missing or incomplete,
and no later inventory or visit brings it back. While it stands on a current edition that the school
wants, the next stop there chooses that title, unless it has no space or a repair may yet turn out
to have brought it. A copy that's listed as complete always has space. That a check-in as a whole
ends the right reports, that a report isn't dated too late, and that a status shows the right ones
are only tested.

**Nothing in the catalog is lost or quietly changed.** It's proved that a title's edition never goes
back or comes to mean another file, and that no title, collection, school, drive or trip is deleted.

**A teacher reaches only their own school.** It's proved that the checks for this admit a teacher to
no other, and that a refused read says the same whatever is stored about that school. That each
route makes its check is only tested, as are signing in, the other roles and who may withdraw a
request. Tests also check that no reply tells a teacher whether another school exists, or what it
wants, holds or has reported. That's with no trip packed in between, since what other schools need
does affect what a drive brings.

### What else is only tested
- Most proofs are about the functions that the routes call. That each route gives them the right
  request, caller and time, and sends what they return, is tested by comparing generated runs of the
  real server with a plain model. That covers saving assignments and requests, JSON, the counts by
  status, the order of lists, `left_out` and `no_space`, and a check-in's reply.
- A trip is planned again if the needs, a disk or the drive's capacity change, or a copy is reported
  damaged, while it's being packed.
- Every school ends up with the latest editions and never loses its working copy, in generated
  journeys with failed installs, damaged copies, lost drives, tight disks and unpublished drafts.
- Data from earlier builds still opens, with its trips as they were packed and its ended reports
  still ended.
- The service copes with crashes, callers who act at once and the largest inputs.

The limits on how many titles, collections, schools, drives, keys, assignments and requests there
may be are checked at every change, and so is the rule that a drive is out on one trip at a time.

### Where the proofs are
`stet prove --thorough` checks the proofs, and `stet test --thorough --scripts` runs the tests. The
rules in src/rules.stet hold for every change to the data, even by a route that's added later.

| Rules | Files in src/ |
|-|-|
| 1, 2 | rules.stet, packing.stet, trip_views.stet |
| 3 | rules.stet, check_in.stet, titles.stet |
| 4 | rules.stet, holdings.stet, instructions.stet, dispatch.stet, trip_views.stet |
| 5, 6 | needs.stet, delivery.stet, legs.stet, planning.stet, planning_proofs.stet, dispatch.stet |
| 7, 8 | demand.stet, packing.stet, space.stet, rationing.stet, planning_proofs.stet |
| 9 | rules.stet, damage_reports.stet, damage.stet |
