// The routes that show what's confirmed, probably delivered and overdue.
import json { Json }
import server/http { Request, SignedIn }
import server/verbs { Verbs }
import ./access { CourierOrLibrarian }
import ./names { Id }
import ./needs { Need, Status }
import ./paging { Page }
import ./state { database, State }

pub fn add_routes(edit router: http.Router<Text>) {
  router.read("GET /status", overview)
  router.read("GET /schools/:school/status", show)
}

data Counts is Json {
  waiting: Int,
  overdue: Int,
  in_transit: Int,
  probably_delivered: Int,
  confirmed: Int,
}

data NeedView is Json {
  title: Text,
  edition: Int,
  urgent: Bool,
  status: Status,
  trip: Text?,
  expected_at: Moment?,
  overdue_at: Moment?,
}

// The overview leaves out `titles`.
data StatusView is Json {
  school: Text,
  inventory_taken_at: Moment?,
  counts: Counts,
  titles: List<NeedView>? = none,
}

fn need_view(need: Need) -> NeedView {
  claim result.title == need.id and result.edition == need.title.edition
  claim result.status == need.status and result.urgent == need.is_urgent

  NeedView {
    title: need.id,
    edition: need.title.edition,
    urgent: need.is_urgent,
    status: need.status,
    trip: need.delivery?.trip,
    expected_at: need.delivery?.expected_at,
    overdue_at: need.delivery?.overdue_at,
  }
}

fn summary(state: State, school: Str, all: [Need]) -> StatusView {
  counts = Counts {
    waiting: all.count(need => need.status is :waiting),
    overdue: all.count(need => need.status is :overdue),
    in_transit: all.count(need => need.status is :in_transit),
    probably_delivered: all.count(need => need.status is :probably_delivered),
    confirmed: all.count(need => need.status is :confirmed),
  }

  StatusView {
    school,
    inventory_taken_at: state.inventories.read(school, it => it.taken_at),
    counts,
  }
}

// Each school's counts take a pass over its titles, so these pages are shorter than others.
type SchoolCount = Int where 1 <= it <= 50
data Wanted is http.Query { from: Text = "", limit: SchoolCount = 50 }

fn overview(_: CourierOrLibrarian, request: Request, wanted: Wanted) -> Page<StatusView> {
  now = Clock.now()
  database.read(request, state => {
    paging.reply(state.schools.all().page(wanted.from, wanted.limit, (id, school) => {
      summary(state, id, needs.of_school(state, id, school, now))
    }))
  })
}

data Filter is http.Query { status: Status? }

fn show(caller: SignedIn<Text>, request: Request, school: Id, filter: Filter) -> StatusView {
  now = Clock.now()
  database.read(request, state => {
    all = needs.of_school(state, school, access.school_to_read(state, caller, school), now)
    shown = all.filter(need => filter.status is none or filter.status == need.status)
    StatusView { ..summary(state, school, all), titles: shown.map(need_view) }
  })
}
