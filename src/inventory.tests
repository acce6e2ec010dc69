test "only an inventory that's later than the stored one, and not in the future, is accepted" {
  now = Moment.epoch() + 100h
  expect judge(now - 99h, none, was_refused: false, now) == :accepted
  expect judge(now, now - 1ms, was_refused: false, now) == :accepted
  expect judge(now - 2h, now - 1h, was_refused: false, now) == :not_newer
  expect judge(now - 1h, now - 1h, was_refused: false, now) == :not_newer
  expect judge(now + 1ms, none, was_refused: false, now) == :dated_in_future
  expect judge(now - 1h, now - each(0h, 1h, 2h), was_refused: true, now) == :dated_in_future
}
