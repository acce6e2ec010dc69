// The routes that show what's confirmed, probably delivered and overdue.
import json { Json }
import server/http { Request, SignedIn }
import server/verbs { Verbs }
import ./access { CourierOrLibrarian }
import ./delivery { Reports }
import ./names { Id }
import ./needs { Need, Status }
import ./paging { Page }
import ./space
import ./state { database, School, State }

pub fn add_routes(edit router: http.Router<Text>) {
  router.read("GET /status", overview)
  router.read("GET /schools/:school/status", show)
}

data Counts is Json {
  waiting: Int,
  overdue: Int,
  in_transit: Int,
  probably_delivered: Int,
  confirmed: Int,
}

// `damaged` is true, or is left out.
data NeedView is Json {
  title: Text,
  edition: Int,
  urgent: Bool,
  status: Status,
  damaged: Bool?,
  trip: Text?,
  expected_at: Moment?,
  overdue_at: Moment?,
}

// The overview leaves out `titles`, and a school with no limit has none of the sizes.
data StatusView is Json {
  school: Text,
  inventory_taken_at: Moment?,
  free_bytes: Int?,
  room_bytes: Int?,
  short_bytes: json.RawJson?,
  counts: Counts,
  titles: List<NeedView>? = none,
}

fn need_view(need: Need, damaged: Reports) -> NeedView {
  claim result.title == need.id and result.edition == need.title.edition
  claim result.status == need.status and result.urgent == need.is_urgent
  claim (result.damaged is not none) == damaged.has((need.id, need.title.edition))
  claim result.damaged != false

  NeedView {
    title: need.id,
    edition: need.title.edition,
    urgent: need.is_urgent,
    status: need.status,
    damaged: if damaged.has((need.id, need.title.edition)) { true } else { none },
    trip: need.delivery?.trip,
    expected_at: need.delivery?.expected_at,
    overdue_at: need.delivery?.overdue_at,
  }
}

// The library would put an i128 in quotes.
fn json_number(number: i128) -> json.RawJson {
  json.RawJson.read_json("{number}") else panic("an integer is valid JSON")
}

fn summary(state: State, id: Str, school: School, all: [Need]) -> StatusView {
  counts = Counts {
    waiting: all.count(need => need.status is :waiting),
    overdue: all.count(need => need.status is :overdue),
    in_transit: all.count(need => need.status is :in_transit),
    probably_delivered: all.count(need => need.status is :probably_delivered),
    confirmed: all.count(need => need.status is :confirmed),
  }

  disk = space.of_school(state, id, school)
  StatusView {
    school: id,
    inventory_taken_at: state.inventories.read(id, it => it.taken_at),
    free_bytes: disk?.free_bytes,
    room_bytes: disk?.room_bytes(),
    short_bytes: disk.map(it => json_number(it.short_bytes(all))),
    counts,
  }
}

// Each school's counts take a pass over its titles, so these pages are shorter than others.
type SchoolCount = Int where 1 <= it <= 50
data Wanted is http.Query { from: Text = "", limit: SchoolCount = 50 }

fn overview(_: CourierOrLibrarian, request: Request, wanted: Wanted) -> Page<StatusView> {
  now = Clock.now()
  database.read(request, state => {
    paging.reply(state.schools.all().page(wanted.from, wanted.limit, (id, school) => {
      summary(state, id, school, needs.of_school(state, id, school, now))
    }))
  })
}

data Filter is http.Query { status: Status? }

fn show(caller: SignedIn<Text>, request: Request, school: Id, filter: Filter) -> StatusView {
  now = Clock.now()
  database.read(request, state => {
    row = access.school_to_read(state, caller, school)
    all = needs.of_school(state, school, row, now)
    shown = all.filter(need => filter.status is none or filter.status == need.status)
    damaged = state.standing_reports(school)
    titles = shown.map(need => need_view(need, damaged))
    StatusView { ..summary(state, school, row, all), titles }
  })
}
