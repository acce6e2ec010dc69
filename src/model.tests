// Compares the real server with a plain model of README.md and NOTES.md, which shares none of its
// code. This covers what the proofs leave out: the handlers that feed the proved functions.
import server/scenarios { Reply, day, kill, start, wait }
import ./scenes { librarian, titles_in, with_server }

with scenarios

table Book | bytes: Int {
  atlas    | 50
  exam     | 40
  math     | 30
}

// Odd editions are smaller, so that sizes change, and sometimes tie.
fn Book.size_of(self, edition: Int) -> Int { @bytes - edition % 2 * 10 }

table Van | capacity: Int {
  red     | 70
  blue    | 120
  small   | 40
}

type Place = tsengel | ulaanhus
type Interest = withdrawn | ordinary | urgent

table Days | count: Int {
  zero     | 0
  two      | 2
  nine     | 9
  month    | 31
}

// Which editions of a book an inventory lists. `partial` is the old one and part of the current
// one.
type Holding = nothing | previous | partial | current | both

// `refused_before` picks one of the times that have been refused, for either school.
type Dating = ago(Days) | tomorrow | refused_before(u8)

// An amount of disk, in tens of bytes.
type Tens = Int where 0 <= it <= 13

data Survey { dating: Dating, holdings: [Holding; 3], free: Tens? }
type Outcome = skipped | no_inventory | inventory(Survey)

type Step =
  | revise(Book)
  | assign(Place, Book, Interest)
  | request(Place, Book, Interest)
  | send(Van, Place, Days, goes_on: Bool)
  | check_in(Van, [Outcome; 2])
  | send_inventory(Place, Survey)
  | reserve(Place, Tens)
  | report_damage(Place, Book)
  | pass(Days)

data Listing { taken_at: Moment, items: List<(Book, Int, Bool)>, free_bytes: Int? }

fn Listing.named_items(self) -> List<(Str, Int, Bool)> {
  @items.map(((book, edition, is_complete)) => (book.name[..], edition, is_complete))
}

// One title, sent to one school on one trip.
data Parcel {
  trip: Text,
  place: Place,
  book: Book,
  edition: Int,
  expected_at: Moment,
  overdue_at: Moment,
  is_checked_in: Bool = false,
  visited_at: Moment? = none,
}

fn Parcel.repairs(self, reported_at: Moment) -> Bool {
  @expected_at > reported_at and (@visited_at else @expected_at) > reported_at
}

data Journey { reply: Reply, packed_at: Moment, is_out: Bool }

type Model {
  editions: Map<Book, Int> = Map(),
  assignments: Map<(Place, Book), Interest> = Map(),
  requests: Map<(Place, Book), (Interest, Int)> = Map(),  // with the edition that was current
  listings: Map<Place, Listing> = Map(),
  reserves: Map<Place, Int> = Map(),
  refusals: List<(Place, Moment)> = [],
  damage: Map<(Place, Book, Int), Moment> = Map(),  // the reports that stand
  parcels: List<Parcel> = [],
  last_journeys: Map<Van, Journey> = Map(),
}

fn Model.items(self, place: Place) -> List<(Book, Int, Bool)> {
  (@listings.get(place)?.items else []).map(((book, edition, is_complete)) => {
    (book, edition, is_complete and not @damage.has((place, book, edition)))
  })
}

fn Model.lists(self, place: Place, book: Book, edition: Int, is_complete: Bool) -> Bool {
  @listings.get(place)?.items.has((book, edition, is_complete)) == true
}

fn Model.is_replaced_in_place(self, place: Place, book: Book) -> Bool {
  @damage.has((place, book, @editions[book])) and @lists(place, book, @editions[book], true)
}

fn Model.has_from(self, place: Place, book: Book, edition: Int) -> Bool {
  @items(place)
    .any(((other, held, is_complete)) => other == book and held >= edition and is_complete)
}

fn Model.interest(self, place: Place, book: Book) -> Interest {
  assigned = @assignments.get((place, book)) else :withdrawn
  (requested, edition) = @requests.get((place, book)) else (Interest.withdrawn, 0)
  if assigned is :urgent or (requested is :urgent and not @has_from(place, book, edition)) {
    return :urgent
  }

  if assigned is :withdrawn and requested is :withdrawn { :withdrawn } else { :ordinary }
}

fn Model.sent(self, place: Place, book: Book, edition: Int) -> List<Parcel> {
  @parcels.filter(it => it.place == place and it.book == book and it.edition == edition)
}

fn Model.parcel_status(self, parcel: Parcel) -> Text {
  reported_at = @damage.get((parcel.place, parcel.book, parcel.edition))
  if reported_at is some(at) and not parcel.repairs(at) { return "overdue" }

  arrival = parcel.visited_at else parcel.expected_at
  was_skipped = parcel.is_checked_in and parcel.visited_at is none
  is_missing = @listings.get(parcel.place) is some(listing) and listing.taken_at >= arrival
  if was_skipped or is_missing or Clock.now() >= parcel.overdue_at { return "overdue" }
  if Clock.now() >= arrival { "probably_delivered" } else { "in_transit" }
}

fn Model.status(self, place: Place, book: Book) -> Text {
  if @has_from(place, book, @editions[book]) { return "confirmed" }
  for status in ["probably_delivered", "in_transit", "overdue"] {
    if @sent(place, book, @editions[book]).any(parcel => @parcel_status(parcel) == status) {
      return status
    }
  }

  "waiting"
}

fn Model.is_due(self, place: Place, book: Book, arrival: Moment) -> Bool {
  is_first = @sent(place, book, @editions[book])
    .all(it => @parcel_status(it) != "in_transit" or arrival < it.expected_at)
  match (@interest(place, book), @status(place, book)[..]) {
    (:withdrawn, _) => false
    (_, "waiting" | "overdue") => true
    (:urgent, "in_transit") => is_first
    else => false
  }
}

fn Model.size(self, book: Book) -> Int { book.size_of(@editions[book]) }

fn Model.promised(self, place: Place) -> List<(Book, Int)> {
  var promised = List<(Book, Int)>()
  for parcel in @parcels {
    if parcel.place != place or @lists(place, parcel.book, parcel.edition, true) { continue }
    if parcel.is_checked_in {
      visited_at = parcel.visited_at else continue
      if @listings.get(place) is some(listing) and listing.taken_at >= visited_at { continue }
    }

    promised.push_unique((parcel.book, parcel.edition))
  }

  promised
}

// Returns the school's free, room and short bytes.
fn Model.disk(self, place: Place) -> (Int, Int, Int)? {
  free = try @listings.get(place)?.free_bytes
  var editions = @promised(place)
  promised_bytes = editions.sum(((book, edition)) => book.size_of(edition))
  for book in Book.all {
    if @is_replaced_in_place(place, book) { continue }
    if @interest(place, book) is not :withdrawn and @status(place, book) != "confirmed" {
      editions.push_unique((book, @editions[book]))
    }
  }

  needed = editions.sum(((book, edition)) => book.size_of(edition)) + (@reserves.get(place) else 0)
  (free, max(free - promised_bytes, 0), max(needed - free, 0))
}

fn Model.no_space(self, van: Van, place: Place, arrival: Moment) -> List<Book> {
  var room = @disk(place).map(it => it.1) else return []
  var undecided = Book.all.filter(book => @is_due(place, book, arrival)), no_space = List<Book>()
  for group in 1..=3 {
    members = undecided.filter(book => match group {
      1 => @interest(place, book) is :urgent
      2 => @has_from(place, book, 1)
      else => true
    })

    undecided.retain(book => not members.has(book))
    for book in members.sorted_by(it => (@size(it), it.name)) {
      if @promised(place).has((book, @editions[book])) or @size(book) > van.capacity { continue }
      if @is_replaced_in_place(place, book) { continue }
      after = room - @size(book)
      if after < 0 or (group == 3 and after < (@reserves.get(place) else 0)) {
        no_space.push(book)
      } else {
        room = after
      }
    }
  }

  no_space
}

// Returns the books that are packed, and those that are left out.
fn Model.load(self, van: Van, stops: [(Place, Moment)]) -> (List<Book>, List<Book>) {
  ranked = Book.all
    .map(book => {
      due = stops.filter(((place, arrival)) => {
        @is_due(place, book, arrival) and not @no_space(van, place, arrival).has(book)
      })

      (due.count(((place, _)) => @interest(place, book) is :urgent), due.size, book)
    })
    .sorted_by(((urgent, due, book)) => (-urgent, -due, @size(book)))

  var packed = List<Book>(), left_out = List<Book>()
  for (_, due, book) in ranked {
    if due == 0 { continue }
    if packed.sum(it => @size(it)) + @size(book) <= van.capacity {
      packed.push(book)
    } else {
      left_out.push(book)
    }
  }

  (packed, left_out)
}

fn editions_in(told: Reply, list: Str) -> List<Text> {
  List
    .filled_by(
      told.int_at("{list}.size"),
      i => "{told.text_at("{list}.{i}.title")} {told.int_at("{list}.{i}.edition")}",
    )
    .sorted()
}

fn Model.send(edit self, van: Van, route: [(Place, Int)]) {
  now = Clock.now()
  reply = scenes.try_to_send(van.name, route.map(((place, days)) => (place.name[..], days)))
  if @last_journeys.get(van)?.is_out == true {
    return scenes.expect_refusal(reply, 409, "drive_is_out")
  }

  stops = route.map(((place, days)) => (place, now + day * days))
  (packed, left_out) = @load(van, stops)
  expect titles_in(reply, "contents").join(" ") == packed.map(book => book.name).join(" ")
  expect titles_in(reply, "left_out").join(" ")
    == left_out.map(book => book.name).sorted().join(" ")

  (trip, overdue_at) = (reply.text_at("id"), stops[stops.size - 1].1 + day * 30)
  for (place, expected_at) in stops {
    told = scenes.instructions(reply, place.name)
    no_space = @no_space(van, place, expected_at)
    expect titles_in(told, "no_space").join(" ") == no_space.map(it => it.name).sorted().join(" ")

    partial = no_space.filter(book => @lists(place, book, @editions[book], false))
    expect editions_in(told, "discard") == partial.map(it => "{it.name} {@editions[it]}").sorted()

    installed = packed
      .filter(
        book => @interest(place, book) is not :withdrawn and @status(place, book) != "confirmed"
      )
      .filter(book => not no_space.has(book))
      .sorted_by(book => (@interest(place, book) is not :urgent, book.name))
    expect titles_in(told, "install").join(" ") == installed.map(book => book.name).join(" ")
    expect editions_in(told, "install")
      == installed.map(book => "{book.name} {@editions[book]}").sorted()

    replaced = @items(place).filter(((book, edition, _)) => @has_from(place, book, edition + 1))
    expect editions_in(told, "remove")
      == replaced.map(((book, edition, _)) => "{book.name} {edition}").sorted()

    for book in installed {
      @parcels.push(Parcel { trip, place, book, edition: @editions[book], expected_at, overdue_at })
    }
  }

  @last_journeys[van] = Journey { reply, packed_at: now, is_out: true }
}

fn Model.date(self, dating: Dating) -> Moment {
  match dating {
    :ago(age) => Clock.now() - day * age.count - 30m
    :refused_before(n) if not @refusals.is_empty() => @refusals[Int(n) % @refusals.size].1
    :tomorrow | :refused_before(_) => Clock.now() + day
  }
}

fn Model.listing(self, survey: Survey) -> Listing {
  var items = List<(Book, Int, Bool)>()
  for book, edition in @editions {
    holding = survey.holdings[Int(book)]
    if holding is :previous | :partial | :both { items.push((book, edition - 1, true)) }
    if holding is :partial | :current | :both {
      items.push((book, edition, holding is not :partial))
    }
  }

  Listing { taken_at: @date(survey.dating), items, free_bytes: survey.free.map(tens => tens * 10) }
}

// Returns the answer that the inventory should get.
fn Model.receive(edit self, place: Place, listing: Listing) -> Text {
  if listing.taken_at > Clock.now() { @refusals.push((place, listing.taken_at)) }
  if @refusals.has((place, listing.taken_at)) { return "dated_in_future" }
  if @listings.get(place) is some(kept) and kept.taken_at >= listing.taken_at { return "not_newer" }
  @listings[place] = listing
  "accepted"
}

fn Model.end_reports(edit self) {
  for (place, book, edition), reported_at in copy @damage {
    listing = @listings.get(place) else continue
    follows_repair = @sent(place, book, edition).any(parcel => {
      parcel.repairs(reported_at) and parcel.visited_at is some(at) and listing.taken_at >= at
    })

    is_listed = listing.items.has((book, edition, true))
    if listing.taken_at > reported_at and (follows_repair or not is_listed) {
      _ = @damage.swap_remove((place, book, edition))
    }
  }
}

fn Model.can_report(self, place: Place, book: Book, edition: Int) -> Bool {
  @lists(place, book, edition, true)
    or @damage.has((place, book, edition))
    or @sent(place, book, edition).any(parcel => @parcel_status(parcel) == "probably_delivered")
}

fn Model.report_damage(edit self, place: Place, book: Book) {
  now = Clock.now()
  editions = List.filled_by(@editions[book], i => i + 1).filter(it => @can_report(place, book, it))
  reply = scenes.try_to_report(librarian(), place.name, book.name)
  edition = editions.max() else return scenes.expect_refusal(reply, 409, "not_installed")
  expect reply.status() == 200 and reply.int_at("edition") == edition
  @damage[(place, book, edition)] = now
}

// Checks in the van's last trip, even if it has been checked in before.
fn Model.check_in(edit self, van: Van, outcomes: [Outcome; 2]) {
  journey = @last_journeys.get(van) else return
  now = Clock.now()
  var visits = List<Text>(), results = List<Text>()
  for place in Place.all {
    var visited_at: Moment? = if outcomes[Int(place)] is :skipped { none } else { now }
    if outcomes[Int(place)] is :inventory(survey) {
      listing = @listing(survey)
      visits.push(
        scenes.visit(place.name, listing.taken_at, listing.named_items(), listing.free_bytes)
      )
      answer = @receive(place, listing)
      results.push(answer)
      if answer != "dated_in_future" and listing.taken_at >= journey.packed_at {
        visited_at = listing.taken_at
      }
    } else if visited_at is not none {
      visits.push(scenes.visit_without_inventory(place.name))
    }

    for edit parcel in @parcels {
      if parcel.trip != journey.reply.text_at("id") or parcel.place != place { continue }
      parcel.is_checked_in = true
      if visited_at is some(at) { parcel.visited_at = min(at, parcel.visited_at else at) }
    }
  }

  reply = scenes.check_in(journey.reply, visits)
  expect reply.int_at("inventories.size") == results.size
  for i, answer in results { expect reply.text_at("inventories.{i}.result") == answer }
  @last_journeys[van].is_out = false
}

// Sets or withdraws an assignment or a request.
fn set_interest(path: Str, earlier: Interest?, interest: Interest) {
  if interest is :withdrawn {
    expect librarian().delete(path).status()
      == if earlier is none | some(:withdrawn) { 404 } else { 204 }
  } else {
    expect librarian().put(path, "\{\"urgent\":{interest is :urgent}}").status() == 200
  }
}

fn Model.take_step(edit self, step: Step) {
  // No two steps are at the same time of day, so the moments that requests take never matter.
  wait(1h)
  match step {
    :revise(book) => {
      @editions[book] += 1
      scenes.publish(book.name, @editions[book], @size(book))
    }
    :assign(place, book, interest) => {
      earlier = @assignments.put((place, book), interest)
      set_interest("/schools/{place.name}/collections/{book.name}", earlier, interest)
    }
    :request(place, book, interest) => {
      earlier = @requests.put((place, book), (interest, @editions[book]))
      set_interest("/schools/{place.name}/requests/{book.name}", earlier.map(it => it.0), interest)
    }
    :send(van, first, days, goes_on) => {
      var route: List<(Place, Int)> = [(first, days.count)]
      if goes_on { route.push((Place.all[1 - Int(first)], days.count + 3)) }
      @send(van, route)
    }
    :check_in(van, outcomes) => @check_in(van, outcomes)
    :send_inventory(place, survey) => {
      listing = @listing(survey)
      expect scenes.send_inventory(
        place.name,
        listing.taken_at,
        listing.named_items(),
        listing.free_bytes,
      ) == @receive(place, listing)
    }
    :reserve(place, tens) => {
      @reserves[place] = tens * 10
      scenes.set_reserve(place.name, tens * 10)
    }
    :report_damage(place, book) => @report_damage(place, book)
    :pass(days) => wait(day * days.count)
  }

  @end_reports()
  for place in Place.all { @expect_statuses(place) }
}

fn Model.expect_statuses(self, place: Place) {
  shown = librarian().get("/schools/{place.name}/status")
  wanted = Book.all.filter(book => @interest(place, book) is not :withdrawn)
  expect shown.int_at("titles.size") == wanted.size
  for i, book in wanted {
    expect shown.text_at("titles.{i}.title") == book.name
    expect shown.text_at("titles.{i}.status") == @status(place, book)
    expect shown.json_at("titles.{i}.urgent") == "{@interest(place, book) is :urgent}"
    expect shown.json_at("titles.{i}").contains("damaged")
      == @damage.has((place, book, @editions[book]))
  }

  for status in ["waiting", "overdue", "in_transit", "probably_delivered", "confirmed"] {
    expect shown.int_at("counts.{status}") == wanted.count(book => @status(place, book) == status)
  }

  expect scenes.disk_of(place.name) == @disk(place)
}

// Each book has a collection of its own, and starts at edition 2, so that there's an old one.
fn new_model() -> Model {
  var model = Model {}
  for van in Van.all { scenes.add_drive(van.name, van.capacity) }
  for place in Place.all { scenes.add_school(place.name) }
  for book in Book.all {
    model.editions[book] = 2
    scenes.publish(book.name, 2, book.bytes)
    scenes.add_collection(book.name, [book.name])
  }

  model
}

type Steps = List<Step> where it.size <= 16

test "loads, instructions and statuses agree with a plain model" (
  first: [Interest; 6],
  steps: Steps,
) {
  set_time_limit(120s)
  with_server(() => {
    var model = new_model()
    for i, interest in first {
      model.take_step(:assign(Place.all[i % 2], Book.all[i / 2], interest))
    }

    model.take_step(:send(:red, :tsengel, :nine, true))
    for step in steps { model.take_step(step) }
  })
}

data Round { van: Van, inventories: [Survey; 2], restarts: Bool, rest: Days }
type Rounds = List<Round> where it.size <= 8

// A refusal only matters to a later check-in, and the runs above have few of those.
test "a run of check-ins with false and repeated dates agrees with the model" (rounds: Rounds) {
  set_time_limit(120s)
  with_server(() => {
    var model = new_model()
    for place in Place.all { model.take_step(:assign(place, :math, :urgent)) }
    model.take_step(:send(:red, :tsengel, :nine, true))
    model.take_step(:send(:blue, :ulaanhus, :zero, true))

    for round in rounds {
      [first, second] = round.inventories
      outcomes: [Outcome; 2] = [:inventory(first), :inventory(second)]
      model.take_step(:check_in(round.van, outcomes))
      if round.restarts {
        kill()
        start([])
      }

      model.take_step(:pass(round.rest))
    }

    model.take_step(:send(:red, :tsengel, :two, true))
  })
}

data SmallSchool { interests: [Interest; 3], holdings: [Holding; 3], free: Tens, reserve: Tens? }
data Outing { first: Step, van: Van, days: Days, outcomes: [Outcome; 2]? }
type Outings = List<Outing> where it.size <= 6

fn Model.go_on(edit self, outing: Outing) {
  @take_step(outing.first)
  @take_step(:send(outing.van, :tsengel, outing.days, true))
  if outing.outcomes is some(outcomes) { @take_step(:check_in(outing.van, outcomes)) }
}

// Room only matters to a drive that's packed after an inventory, and the runs above have few.
test "a run of trips to schools with small disks agrees with the model" (
  schools: [SmallSchool; 2],
  outings: Outings,
) {
  set_time_limit(120s)
  with_server(() => {
    var model = new_model()
    for place in Place.all {
      SmallSchool { interests, holdings, free, reserve } = schools[Int(place)]
      for book in Book.all { model.take_step(:assign(place, book, interests[Int(book)])) }
      if reserve is some(tens) { model.take_step(:reserve(place, tens)) }
      model.take_step(:send_inventory(place, Survey { dating: :ago(:zero), holdings, free }))
    }

    for outing in outings { model.go_on(outing) }
  })
}

data Mishap { place: Place, book: Book, then: Outing }
type Mishaps = List<Mishap> where it.size <= 5

// Only a copy that's installed can be reported, and the runs above report few.
test "a run of damage reports and trips agrees with the model" (
  interests: [Interest; 6],
  free: [Tens?; 2],
  mishaps: Mishaps,
) {
  set_time_limit(120s)
  with_server(() => {
    var model = new_model()
    for i, interest in interests {
      model.take_step(:request(Place.all[i % 2], Book.all[i / 2], interest))
    }

    for place in Place.all {
      holdings: [Holding; 3] = [:both, :current, :both]
      survey = Survey { dating: :ago(:nine), holdings, free: free[Int(place)] }
      model.take_step(:send_inventory(place, survey))
    }

    for mishap in mishaps {
      model.take_step(:report_damage(mishap.place, mishap.book))
      model.go_on(mishap.then)
    }
  })
}

data Episode { van: Van, days: Days, outcome: Outcome?, is_revised: Bool, then: Step }
type Episodes = List<Episode> where it.size <= 5

// The runs above seldom report the very copy that a drive is bringing, or has just brought.
test "a run of deliveries and reports of one book agrees with the model" (episodes: Episodes) {
  set_time_limit(120s)
  with_server(() => {
    var model = new_model()
    model.take_step(:request(:tsengel, :math, :ordinary))
    model.take_step(:send_inventory(:tsengel, Survey {
      dating: :ago(:nine),
      holdings: [:both; 3],
      free: 4,
    }))

    model.take_step(:report_damage(:tsengel, :math))
    for episode in episodes {
      model.take_step(:send(episode.van, :tsengel, episode.days, true))
      if episode.outcome is some(outcome) {
        model.take_step(:check_in(episode.van, [outcome, :skipped]))
      }

      if episode.is_revised { model.take_step(:revise(:math)) }
      model.take_step(:report_damage(:tsengel, :math))
      model.take_step(episode.then)
    }
  })
}
