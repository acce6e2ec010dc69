// These tests break each rule in `State.rules` on purpose. The routes never do, so nothing else
// would notice if a rule were weakened or removed.

fn title(edition: Int, bytes: Int) -> Title {
  Title { name: "Math", edition, bytes, sha256: "0".repeat(64) }
}

fn sample() -> State {
  var state = State {}
  state.titles.put("math", title(2, 50))
  state
}

// Returns whether the rules allow this edit of the sample.
fn is_allowed(make_edit: fn(edit State)) -> Bool {
  before = sample()
  var after = copy before, tx = saved_state.fake_tx("saraa", Moment.epoch())
  make_edit(edit after)
  saved_state.run_rules(before, after, edit tx)
  tx.broken_rule is none
}

test "a published edition never changes" {
  expect is_allowed(state => state.titles.put("math", title(3, 60)))
  expect not is_allowed(state => state.titles.put("math", title(2, 60)))
  expect not is_allowed(state => state.titles.put("math", title(1, 50)))
  expect not is_allowed(state => state.titles.put("math", Title {
    ..title(2, 50),
    sha256: "1".repeat(64),
  }))

  expect not is_allowed(state => state.titles.remove("math"))
}

test "the catalog has at most 5,000 titles" {
  expect is_allowed(state => for i in 1..5_000 { state.titles.put("{i}", title(1, 1)) })
  expect not is_allowed(state => for i in 1..5_001 { state.titles.put("{i}", title(1, 1)) })
}

fn add_requests(edit state: State, count: Int) {
  asked = TitleRequest { edition: 1, is_urgent: false, by_name: "Oyuna", at: Moment.epoch() }
  for i in 0..count { state.requests.put(("tsengel", "math", "{i}"), asked) }
}

test "a school has at most 10,000 requests" {
  expect is_allowed(state => add_requests(edit state, 10_000))
  expect not is_allowed(state => add_requests(edit state, 10_001))
}
