import ./demand { candidates }
import ./needs { Status }
import ./sample_legs { day, leg, need }

test "a stop installs what's on the drive, unless it's confirmed there" {
  status = each(Status.all)
  load = packing.pack(10, candidates([leg(1, [need("math", :waiting)])]))
  stop = stop_for(leg(2, [need("atlas", :waiting), need("math", status)]), load, none, day(5))
  expect stop.install.keys() == if status is :confirmed { List<Text>() } else { ["math"] }
  expect stop.expected_at == day(2) and stop.overdue_at == day(35)
}

test "the drive that brings a new edition doesn't have the old one removed" {
  here = leg(1, [need("math", :waiting)])
  var stored = Inventory(day(0))
  stored.add("math", 1, true)
  held = Holdings { stored, reports: Map() }
  stop = stop_for(here, packing.pack(10, candidates([here])), held, day(1))
  expect stop.install.get("math") == 2 and stop.remove.is_empty()
}
