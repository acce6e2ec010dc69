import ./sample_legs { leg, need }

test "a title's demand counts the stops where it's due" {
  route = [
    leg(1, [need("math", :waiting), need("poems", :probably_delivered, is_urgent: true)]),
    leg(2, [need("atlas", :waiting), need("math", :overdue, is_urgent: true)]),
    leg(3, [need("atlas", :in_transit), need("math", :confirmed, is_urgent: true)]),
  ]
  expect candidates(route).map(it => "{it.id} {it.stops} {it.urgent_stops}")
    == ["atlas 1 0", "math 2 1"]
}

test "an urgent title that's in transit is due again only on a drive that gets there sooner" {
  urgent = need("math", :in_transit, is_urgent: true)
  expect candidates([leg(9, [urgent])]).size == 1
  expect candidates([leg(10, [urgent])]).is_empty()
}
