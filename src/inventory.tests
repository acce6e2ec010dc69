fn inventory_of(lines: [(Str, Int, Bool)]) -> Inventory {
  var inventory = Inventory { taken_at: Moment.epoch() }
  for (title, edition, is_complete) in lines { inventory.add(title, edition, is_complete) }
  inventory
}

fn removed(lines: [(Str, Int, Bool)]) -> List<Text> {
  inventory_of(lines).removals().map(it => "{it.title} {it.edition} for {it.replaced_by}")
}

test "only an inventory that's later than the stored one, and not in the future, is accepted" {
  now = Moment.epoch() + 100h
  expect judge(now - 99h, none, was_refused: false, now) == :accepted
  expect judge(now, now - 1ms, was_refused: false, now) == :accepted
  expect judge(now - 2h, now - 1h, was_refused: false, now) == :not_newer
  expect judge(now - 1h, now - 1h, was_refused: false, now) == :not_newer
  expect judge(now + 1ms, none, was_refused: false, now) == :dated_in_future
  expect judge(now - 1h, now - each(0h, 1h, 2h), was_refused: true, now) == :dated_in_future
}

test "an edition is removed only for a later one of the same title that's complete" {
  expect removed([]).is_empty()
  expect removed([("math", 1, true), ("math", 2, false), ("atlas", 3, true)]).is_empty()
  expect removed([("math", 2, true), ("math", 1, false)]) == ["math 1 for 2"]
  expect removed([("math", 1, true), ("math", 4, false), ("math", 3, true), ("math", 2, true)])
    == ["math 1 for 3", "math 2 for 3"]
}

test "an edition that's listed as both complete and incomplete replaces nothing" {
  first = each(true, false)
  expect removed([("math", 1, true), ("math", 2, first), ("math", 2, not first)]).is_empty()
}

type Book = math | atlas
type Number = Int where 1 <= it <= 4

test "every edition with a complete successor is removed, and no other" (
  drawn: [(Book, Number, Bool)],
) {
  removals = inventory_of(
    drawn.map(((book, number, is_complete)) => (book.name[..], Int(number), is_complete))
  ).removals()
  for (book, number, _) in drawn {
    is_replaced = drawn.any(((other, later, _)) => {
      other == book and later > number and not drawn.has((book, later, false))
    })

    expect is_replaced == removals.any(it => it.title == book.name and it.edition == number)
  }
}
