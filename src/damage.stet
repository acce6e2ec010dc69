// The route by which a teacher reports that their school's copy of a title has stopped working,
// and which edition that's about. damage_reports.stet has the life of a report from there on.
import error
import json { Json }
import server/http { Request, Response, SignedIn }
import server/verbs { Verbs }
import ./access
import ./delivery { Reports }
import ./names { Id }
import ./state { database, State }

pub fn add_routes(edit router: http.Router<Text>) {
  router.write("POST /schools/:school/damaged/:title", report)
}

data ReportInput is Json {}
data ReportView is Json { school: Text, title: Text, edition: Int, reported_at: Moment }

fn report(
  caller: SignedIn<Text>,
  request: Request,
  school: Id,
  title: Id,
  _input: ReportInput,
) -> Response {
  database.write(request, caller, (state, tx) => {
    _ = access.requester_name(state, caller, school)
    http.json_of(200, record(edit state, school, title, tx.now))
  })
}

spec fn has_probably_brought(
  state: State,
  school: Str,
  trip: Text,
  key: (Text, Int),
  now: Moment,
) -> Bool {
  seen_at = state.inventories.row(school)?.taken_at
  state.stops.row((school, trip)) is some(stop)
    and stop.install.get(key.0) == key.1
    and stop.progress(state.visit(school, trip), seen_at, none, now) is :probably_delivered
}

// Whether the school is thought to have this edition, working or not.
spec fn can_report(state: State, school: Str, key: (Text, Int), now: Moment) -> Bool {
  (state.inventories.row(school) is some(stored) and stored.editions.get(key) == true)
    or state.is_damaged(school, key)
    or any trip: Text { has_probably_brought(state, school, trip, key, now) }
}

// Returns the title's editions that are probably delivered, or would be but for a report.
fn delivered_editions(state: State, school: Str, title: Text, now: Moment) -> List<Int> {
  claim every edition: Int {
    result.has(edition) == any trip: Text {
      has_probably_brought(state, school, trip, (title, edition), now)
    }
  }

  var editions = List<Int>()
  seen_at = state.inventories.read(school, it => it.taken_at)
  for row in state.stops.all().under(school) {
    invariant every found in editions {
      any trip: Text {
        has_probably_brought(state, school, trip, (title, found), now)
      }
    }

    invariant every trip: Text, found: Int {
      if has_probably_brought(state, school, trip, (title, found), now)
          and not _rest.rows_left().has((school, trip)) {
        editions.has(found)
      }
    }

    stop = row.value()
    edition = stop.install.get(title) else continue
    visit = state.visit(school, row.key().1)
    if stop.progress(visit, seen_at, none, now) is :probably_delivered { editions.push(edition) }
  }

  editions
}

fn reported_editions(reports: Reports, title: Text) -> List<Int> {
  claim every edition: Int { result.has(edition) == reports.has((title, edition)) }

  reports.keys().filter(key => key.0 == title).map(key => key.1)
}

fn edition_to_report(state: State, school: Str, title: Text, now: Moment) -> Int? {
  claim if result is some(latest) { can_report(state, school, (title, latest), now) }
  claim every edition: Int {
    if can_report(state, school, (title, edition), now) {
      result is some(latest) and latest >= edition
    }
  }

  var editions = delivered_editions(state, school, title, now)
  editions += state.inventories.read(school, it => it.complete_editions(title)) else []
  editions += reported_editions(state.standing_reports(school), title)
  editions.max()
}

// Reports the school's latest copy of the title, or renews that report.
fn record(edit state: State, school: Text, title: Text, now: Moment) -> ReportView {
  claim succeeds
    == (old state.titles.has(title)
      and any edition: Int { can_report(old state, school, (title, edition), now) })
  claim if succeeds {
    can_report(old state, school, (title, result.edition), now) and every edition: Int {
      if can_report(old state, school, (title, edition), now) { edition <= result.edition }
    }
  }

  // It stands at once, whatever the clock says, and only an inventory from after `now` can end it.
  claim if succeeds {
    state.damaged_at(school, (title, result.edition)) == result.reported_at
      and result.reported_at >= now
  }

  // It requests nothing, and reports no other copy.
  claim state.differs_only_by_reports(old state)
  claim every key: (Text, Text, Int) {
    state.damage_reports.row(key) == (old state).damage_reports.row(key)
      or (succeeds and key.0 == school and key.1 == title and key.2 == result.edition)
  }

  if not state.titles.has(title) { fail error.not_found() }
  edition = edition_to_report(state, school, title, now) else fail error.conflict(
    "no edition is complete in the school's inventory, or probably delivered",
    code: "not_installed",
  )

  reported_at = state.open_report(school, title, edition, now)
  ReportView { school, title, edition, reported_at }
}
