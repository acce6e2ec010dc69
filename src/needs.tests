import ./inventory { Inventory }
import ./state { TitleRequest }

// The school asked urgently for edition 2, and edition 3 has since been published.
fn need_with(installed: Int, is_complete: Bool) -> Need {
  var state = State(), stored = Inventory(Moment.epoch())
  state.titles.put("math", Title { name: "Math", edition: 3, bytes: 1, sha256: "0".repeat(64) })
  asked = TitleRequest { edition: 2, is_urgent: true, by_name: "Oyuna", at: Moment.epoch() }
  state.requests.put(("tsengel", "math", "oyuna"), asked)
  stored.add("math", installed, is_complete)
  state.store_inventory("tsengel", stored)
  of_school(state, "tsengel", School { name: "Tsengel" }, Moment.epoch())[0]
}

test "only a complete copy of the current edition is confirmed" {
  expect need_with(3, true).status == :confirmed
  expect need_with(3, false).status == :waiting
  expect need_with(2, true).status == :waiting
}

test "a request is urgent until the school has the edition that it asked for, or a later one" {
  expect need_with(1, true).is_urgent and need_with(2, false).is_urgent
  expect not need_with(2, true).is_urgent and not need_with(3, true).is_urgent
}
