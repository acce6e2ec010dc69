fn holdings_of(lines: [(Str, Int, Bool)]) -> Holdings {
  var stored = Inventory(Moment.epoch())
  for (title, edition, is_complete) in lines { stored.add(title, edition, is_complete) }
  Holdings { stored, reports: Reports() }
}

fn removed(lines: [(Str, Int, Bool)]) -> List<Text> {
  holdings_of(lines).removals().map(it => "{it.title} {it.edition} for {it.replaced_by}")
}

test "an edition is removed only for a later one of the same title that's complete" {
  expect removed([]).is_empty()
  expect removed([("math", 1, true), ("math", 2, false), ("atlas", 3, true)]).is_empty()
  expect removed([("math", 2, true), ("math", 1, false)]) == ["math 1 for 2"]
  expect removed([("math", 1, true), ("math", 4, false), ("math", 3, true), ("math", 2, true)])
    == ["math 1 for 3", "math 2 for 3"]
}

test "an edition that's listed as both complete and incomplete replaces nothing" {
  first = each(true, false)
  expect removed([("math", 1, true), ("math", 2, first), ("math", 2, not first)]).is_empty()
}

type Book = math | atlas
type Number = Int where 1 <= it <= 4

test "every edition with a complete successor is removed, and no other" (
  drawn: [(Book, Number, Bool)],
) {
  removals = holdings_of(
    drawn.map(((book, number, is_complete)) => (book.name[..], Int(number), is_complete))
  ).removals()
  for (book, number, _) in drawn {
    is_replaced = drawn.any(((other, later, _)) => {
      other == book and later > number and not drawn.has((book, later, false))
    })

    expect is_replaced == removals.any(it => it.title == book.name and it.edition == number)
  }
}
