# Library Updates by Courier

An HTTP service that plans what traveling drives carry to school libraries with no internet
connection. Librarians assign collections, and teachers request titles. The service packs a drive
for its route, writes instructions for each stop, and learns what arrived from the inventories that
come back, however late. It keeps the plans, and not the files themselves.

## Running it

    stet build
    LIBRARIAN_TOKENS=saraa:[REDACTED] tmp/main

`LIBRARIAN_TOKENS` is a comma-separated list of `name:token` pairs. The server listens on `HOST` and
`PORT` (127.0.0.1:8080), and keeps its data in `DATA` (data/). When you deploy it, set `HOSTS` to
the names that it answers to.

## A first trip

In another shell, with curl and Python:

```sh
api() {
  curl -s -X "$1" "127.0.0.1:8080$2" -H 'Authorization: Bearer [REDACTED]' \
    -H 'Content-Type: application/json' ${3:+-d} ${3:+"$3"}; echo
}

api PUT /titles/math-5 '{"name": "Математик 5", "edition": 2, "bytes": 40000000,
  "sha256": "9f86d081884c7d659a2feaa0c55ad015a3bf4f1b2b0b822cd15d6c15b0f00a08"}'
api PUT /collections/grade-5 '{"name": "Grade 5", "titles": ["math-5"]}'
api PUT /schools/tsengel '{"name": "Цэнгэл"}'
api PUT /schools/tsengel/collections/grade-5 '{}'
api PUT /drives/red '{"capacity": 64000000000}'

pack() {
  api POST /trips '{"drive": "red", "route": [{"school": "tsengel", "in_days": 3}]}' |
    python3 -c 'import json, sys; print(json.load(sys.stdin)["id"])'
}

trip=$(pack)
api GET /trips/$trip/stops/tsengel    # install edition 2
api POST /trips/$trip/check-in '{"visits": [{"school": "tsengel", "inventory": {
  "taken_at": "'$(date -u +%FT%TZ)'",
  "items": [{"title": "math-5", "edition": 1, "complete": true},
            {"title": "math-5", "edition": 2, "complete": true}]}}]}'
api GET /schools/tsengel/status       # confirmed
api GET /trips/$(pack)/stops/tsengel  # remove edition 1
```

## Routes

Everyone sends a bearer token. Librarians may use every route, and issue the others' keys. A teacher
reaches only their own school.

| Route | Who else | What it does |
|-|-|-|
| `PUT /titles/:id` | | Adds a title or a later edition: `{name, edition, bytes, sha256}` |
| `PUT /collections/:id` | | Sets a collection: `{name, titles}` |
| `GET /titles`, `/collections`, and each with `/:id` | all | Shows the catalog |
| `PUT /schools/:school` | | Adds or renames a school: `{name}` |
| `GET /schools` | courier | Lists the schools |
| `GET /schools/:school` | all | Shows a school and its collections |
| `PUT`, `DELETE /schools/:school/collections/:collection` | | Assigns a collection: `{urgent?}` |
| `PUT`, `DELETE /schools/:school/requests/:title` | teacher | Requests a title: `{urgent?}` |
| `GET /schools/:school/requests` | all | Lists the requests |
| `GET /schools/:school/status` | all | Shows each title's status, or just `?status=overdue` |
| `GET /status` | courier | Counts each school's titles by status |
| `PUT /drives/:id` | | Adds a drive: `{capacity}`, in bytes |
| `GET /drives`, `/drives/:id` | courier | Shows drives, and the trip that each is out on |
| `POST /trips` | | Packs a drive: `{drive, route: [{school, in_days}]}` |
| `GET /trips`, `/trips/:id` | courier | Shows trips. One trip has its `contents`, and what's `left_out` |
| `GET /trips/:id/stops/:school` | courier | Gives a stop's instructions, to save on the drive |
| `POST /trips/:id/check-in` | courier | Reports `{visits: [{school, inventory?}]}`, and frees the drive |
| `POST /keys` | | Issues a token, shown once: `{name, role, school?}`, for a `courier` or a `teacher` |
| `GET /keys`, `DELETE /keys/:id` | | Lists and revokes keys |

A list is `{items, next}`, and takes `?limit=` and `?from=NEXT`. An error is `{error, message,
field?}`. Send an `idempotency-key` header to make a retry safe. `GET /healthz` needs no token.

A stop that a check-in doesn't list was skipped. So to call off a trip, or to write off a lost
drive, check in with `{"visits": []}`. A trip can be checked in again, if its drive turns up or its
inventories don't fit in one request. Each inventory's `result` is `accepted`, `not_newer` or
`dated_in_future`.

| Status | Meaning | Packed? |
|-|-|-|
| `waiting` | No drive has taken this edition to the school | yes |
| `in_transit` | A drive is on its way | if it's urgent, and this drive gets there sooner |
| `probably_delivered` | The drive has been, or should have, and no inventory says either way | no |
| `overdue` | The stop was skipped, an inventory since lacks it, or there's no word 30 days after the route's last stop | yes |
| `confirmed` | The newest inventory has the current edition complete | no |

Titles are packed in order of how many stops need them urgently, then how many need them at all, and
then smallest first. One that doesn't fit is passed over for the next.

The limits are 5,000 each of titles, schools and drives, 1,000 collections and 100,000 keys. A school
has up to 100 collections and 10,000 requests, and a route 30 stops within 180 days. A check-in has
up to 16 MiB and 100 visits, with 20,000 items in each inventory. Packing the largest route takes
under two seconds. All data is held in memory, including past trips.

## What's proved, and what's tested

These are proved for every route:
- A trip's titles add up to no more than its drive's capacity, and none is there twice.
- A school's stored inventory is only ever replaced by one with a later time.
- A stop is told to remove an edition only if, when the drive is packed, that school's stored
  inventory has a later edition of the title complete. Reading a check-in into that inventory is
  only tested.
- A title's edition never goes back, and never comes to mean another file.

These are proved of the functions that decide them. Gathering their inputs is only tested.
- A title is left off a drive only if it wouldn't fit even without all the less urgent and less
  needed ones. Counting the stops that need each title is only tested.
- A newer inventory is accepted, unless it's dated in the future.
- No edition that a stop removes is the replacement for another, and all that it installs is on the
  drive.
- A title is confirmed exactly when the inventory has its current edition complete.
- A delivery is overdue once its deadline passes, its stop is skipped, or an inventory from its visit
  or later fails to confirm it. An overdue title competes for the next drive. The 30 days, and the
  choice among several deliveries of one title, are only tested.

Everything else is only tested, including who may do what, the replies' JSON, crashes, races and the
largest inputs. Generated journeys, with failed installs and lost drives, test that no school loses
its working copy and that every school ends up with the latest editions.
