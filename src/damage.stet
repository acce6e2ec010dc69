// The route by which a teacher reports that their school's copy of a title has stopped working.
import error
import json { Json }
import server/http { Request, Response, SignedIn }
import server/verbs { Verbs }
import ./access
import ./names { Id }
import ./state { database, State }

pub fn add_routes(edit router: http.Router<Text>) {
  router.write("POST /schools/:school/damaged/:title", report)
}

data ReportInput is Json {}
data ReportView is Json { school: Text, title: Text, edition: Int, reported_at: Moment }

fn report(
  caller: SignedIn<Text>,
  request: Request,
  school: Id,
  title: Id,
  _input: ReportInput,
) -> Response {
  database.write(request, caller, (state, tx) => {
    _ = access.requester_name(state, caller, school)
    http.json_of(200, record(edit state, school, title, tx.now))
  })
}

// Reports the school's copy of the title's current edition, or renews that report.
fn record(edit state: State, school: Text, title: Text, now: Moment) -> ReportView {
  claim succeeds
    == ((old state).titles.row(title) is some(current)
      and (old state).inventories.row(school) is some(seen)
      and seen.editions.get((title, current.edition)) == true)

  // It stands at once, whatever the clock says, and only an inventory from after `now` can end it.
  claim if succeeds {
    state.titles.row(title)?.edition == result.edition
      and state.is_damaged(school, (title, result.edition))
      and state.damage_reports.row((school, title, result.edition)) == result.reported_at
      and result.reported_at >= now
  }

  // It requests nothing, and reports no other copy.
  claim identical(state, State { ..old state, damage_reports: state.damage_reports })
  claim every key: (Text, Text, Int) {
    state.damage_reports.row(key) == (old state).damage_reports.row(key)
      or (key.0 == school and key.1 == title and state.titles.row(title)?.edition == key.2)
  }

  edition = error.found(state.titles.get(title)).edition
  found = state.inventories.read(school, it => (it.has_complete(title, edition), it.taken_at))
  some((true, seen_at)) = found else fail error.conflict(
    "the school's inventory doesn't have edition {edition} complete",
    code: "not_installed",
  )

  // If the server's clock has been set back, `now` alone would let an older inventory end it.
  key = (school, title, edition)
  reported_at = max(max(now, seen_at), state.damage_reports.get(key) else now)
  state.damage_reports.put(key, reported_at)
  ReportView { school, title, edition, reported_at }
}
