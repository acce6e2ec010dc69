// Plays the schools and couriers against the real server. The schools obey their removals blindly
// and pick up drafts, installs fail, copies are damaged, and drives are overtaken and lost.
import server/scenarios { Reply, day, wait }
import ./scenes {
  add_drive, check_in, librarian, publish, send, status_of, titles_in, visit, want, with_server,
}

with scenarios

type Book = math | atlas | poems
type Place = tsengel | ulaanhus
type Van = red | blue

// Any two books fit on a drive, but not all three.
const capacity = 100
const book_bytes = 40

type Step =
  | revise(Book)
  | pick_up_draft(Place, Book, is_superseded: Bool)
  | damage(Place, Book)
  | leave(Van, installs_work: Bool, damaged_meanwhile: (Place, Book)?)
  | come_back(Van)
  | lose(Van)
  | month

// A drive that has made its visits, and hasn't checked in.
data Away { trip: Reply, visits: List<Text> }

// An inventory can't tell a damaged copy from one that works.
table Condition | bytes: Int {
  works         | book_bytes
  partial       | book_bytes / 2
  damaged       | book_bytes
}

type World {
  editions: Map<Book, Int> = Map(),
  copies: Map<(Text, Text, Int), Condition> = Map(),  // by school, title and edition
  away: Map<Van, Away> = Map(),
  disk_bytes: Int?,  // at each school

  // Files that schools got elsewhere, under numbers that are never published. They're no use as
  // copies of the title, and not ours to remove.
  drafts: Set<(Text, Book, Int)> = Set(),
}

fn World.revise(edit self, book: Book) {
  @editions[book] = @next_number(book)
  publish(book.name, @editions[book], book_bytes)
}

// The first number after a book's edition and all of its drafts.
fn World.next_number(self, book: Book) -> Int {
  var last = @editions.get(book) else 0
  for (_, other, number) in @drafts {
    if other == book { last = max(last, number) }
  }

  last + 1
}

fn World.has(self, school: Text, title: Text, edition: Int) -> Bool {
  @copies.get((school, title, edition)) is some(:works)
}

// A teacher can't name the edition, so the copy that breaks is the one that the service says the
// report is about. If it refuses the report, nothing breaks.
fn World.damage(edit self, school: Text, book: Book) {
  reply = scenes.try_to_report(librarian(), school, book.name)
  if reply.status() != 200 { return scenes.expect_refusal(reply, 409, "not_installed") }
  edition = reply.int_at("edition")
  if @has(school, book.name, edition) { @copies[(school, book.name, edition)] = :damaged }
}

fn World.free_bytes(self, school: Text) -> Int? {
  var free = try @disk_bytes
  for (at, _, _), condition in @copies {
    if at == school { free -= condition.bytes }
  }

  expect free >= 0
  free
}

// Carries out one stop's instructions, and returns the visit's JSON.
fn World.stop_at(edit self, school: Text, trip: Reply, installs_work: Bool) -> Text {
  told = scenes.instructions(trip, school)
  for i, title in titles_in(told, "install") {
    edition = told.int_at("install.{i}.edition")
    expect titles_in(trip, "contents").has(title)
    if not @has(school, title, edition) {
      @copies[(school, title, edition)] = if installs_work { :works } else { :partial }
    }
  }

  for i, title in titles_in(told, "remove") {
    edition = told.int_at("remove.{i}.edition")
    expect @copies.any(((at, other, later), condition) => {
      at == school and other == title and later > edition and condition is :works
    })

    expect not @drafts.any(
      ((at, book, number)) => at == school and book.name == title and number == edition
    )
    _ = @copies.swap_remove((school, title, edition))
  }

  // As its step says, the school checks that the file is still incomplete.
  for i, title in titles_in(told, "discard") {
    key: (Text, Text, Int) = (school, title, told.int_at("discard.{i}.edition"))
    if @copies.get(key) is some(:partial) { _ = @copies.swap_remove(key) }
  }

  var items = List<(Str, Int, Bool)>()
  for (at, title, edition), condition in @copies {
    if at == school { items.push((title, edition, condition is not :partial)) }
  }

  for (at, book, number) in @drafts {
    if at == school { items.push((book.name, number, true)) }
  }

  visit(school, Clock.now(), items, @free_bytes(school))
}

fn World.leave(edit self, van: Van, installs_work: Bool, damaged_meanwhile: (Place, Book)?) {
  if @away.has(van) { return }
  trip = send(van.name, Place.all.map(place => (place.name[..], 1)))
  contents = titles_in(trip, "contents")
  expect contents.size * book_bytes <= capacity and Set.of(contents).size == contents.size

  if damaged_meanwhile is some((place, book)) { @damage(place.name, book) }
  wait(day)
  var visits = List<Text>()
  for place in Place.all { visits.push(@stop_at(place.name, trip, installs_work)) }
  @away[van] = Away { trip, visits }
}

fn World.come_back(edit self, van: Van, has_inventories: Bool) {
  away = @away.swap_remove(van) else return
  _ = check_in(away.trip, if has_inventories { away.visits } else { [] })
}

fn World.take_step(edit self, step: Step) {
  wait(1h)
  match step {
    :revise(book) => @revise(book)
    :pick_up_draft(place, book, is_superseded) => {
      @drafts.add((place.name, book, @next_number(book)))
      if is_superseded { @revise(book) }
    }
    :damage(place, book) => @damage(place.name, book)
    :leave(van, installs_work, damaged_meanwhile) => @leave(van, installs_work, damaged_meanwhile)
    :come_back(van) => @come_back(van, has_inventories: true)
    :lose(van) => @come_back(van, has_inventories: false)
    :month => wait(day * 31)
  }

  for place in Place.all {
    for book, edition in @editions {
      if status_of(place.name, book.name) == "confirmed" {
        expect @has(place.name, book.name, edition)
      }
    }
  }
}

fn World.make_good_trips(edit self, count: Int) {
  for _ in 0..count {
    @take_step(:leave(:red, true, none))
    @take_step(:come_back(:red))
  }
}

fn new_world(disk_bytes: Int? = none) -> World {
  var world = World { disk_bytes }
  for book in Book.all { world.revise(book) }
  for place in Place.all { want(place.name, ["math", "atlas", "poems"]) }
  for van in Van.all { add_drive(van.name, capacity) }
  world
}

// Two trips bring the three books, and a third removes what they replaced. The blue drive may still
// be away, so allow one more to find out what it failed to install.
fn World.expect_recovery(edit self) {
  @take_step(:come_back(:red))
  @make_good_trips(4)

  expect @copies.size == 6
  for place in Place.all {
    for book in Book.all { expect status_of(place.name, book.name) == "confirmed" }
  }
}

type Steps = List<Step> where it.size <= 20

test "no school loses its working copy, and a few good trips leave just the latest editions" (
  steps: Steps,
) {
  set_time_limit(120s)
  with_server(() => {
    var world = new_world()
    for step in steps { world.take_step(step) }
    world.expect_recovery()
  })
}

data RoundTrip { first: Step, installs_work: Bool, damaged_meanwhile: (Place, Book)? }
type RoundTrips = List<RoundTrip> where it.size <= 6

fn World.go_on(edit self, trip: RoundTrip) {
  @take_step(trip.first)
  @take_step(:leave(:red, trip.installs_work, trip.damaged_meanwhile))
  @take_step(:come_back(:red))
}

// Only a copy that's installed can be damaged, and the runs above have few of those.
test "no damaged copy is confirmed or replaces another, and a few good trips repair them all" (
  trips: RoundTrips,
) {
  set_time_limit(120s)
  with_server(() => {
    var world = new_world()
    world.make_good_trips(2)
    for trip in trips { world.go_on(trip) }
    world.expect_recovery()
  })
}

type SpareBytes = Int where 0 <= it <= book_bytes

test "a disk that can hold the books ends up with them all, whatever failed or broke on it" (
  spare: SpareBytes,
  trips: RoundTrips,
) {
  set_time_limit(120s)
  with_server(() => {
    var world = new_world(3 * book_bytes + spare)
    for trip in trips {
      // These disks can't hold a second edition of a book.
      first: Step = if trip.first is :revise(_) | :pick_up_draft(_, _, _) {
        :month
      } else {
        trip.first
      }

      world.go_on(RoundTrip { ..trip, first })
    }

    world.expect_recovery()
  })
}
