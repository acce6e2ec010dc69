// Legs for the tests that need no server.
import ./catalog { Title }
import ./delivery { Delivery }
import ./legs { Leg }
import ./needs { Need, Status }

pub fn day(number: Int) -> Moment { Moment.epoch() + 24h * number }

// If it's in transit, the other drive is expected on day 10.
pub fn need(id: Str, status: Status, is_urgent: Bool = false) -> Need {
  title = Title { name: id, edition: 2, bytes: 10, sha256: "0".repeat(64) }
  other = Delivery { trip: "t", progress: :in_transit, expected_at: day(10), overdue_at: day(40) }
  Need { id, title, is_urgent, status, delivery: if status is :in_transit { other } else { none } }
}

pub fn leg(on_day: Int, needs: List<Need>) -> Leg {
  Leg { school: "s", expected_at: day(on_day), needs, no_space: Set() }
}
