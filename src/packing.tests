fn candidate(id: Str, bytes: Int, stops: Int = 1, urgent_stops: Int = 0) -> Candidate {
  title = Title { name: id, edition: 1, bytes, sha256: "0".repeat(64) }
  Candidate { id, title, stops, urgent_stops }
}

fn packed(capacity: Int, candidates: [Candidate]) -> List<Text> {
  pack(capacity, candidates).contents.keys()
}

test "urgent titles go first, then those that more schools need, then smaller ones" {
  candidates = [
    candidate("large", 20),
    candidate("small", 10),
    candidate("popular", 30, stops: 5),
    candidate("urgent", 40, urgent_stops: 1),
    candidate("urgent-twice", 50, stops: 2, urgent_stops: 2),
  ]
  expect packed(150, candidates) == ["urgent-twice", "urgent", "popular", "small", "large"]
  expect packed(149, candidates) == ["urgent-twice", "urgent", "popular", "small"]
  expect packed(90, candidates) == ["urgent-twice", "urgent"]
}

test "a title that doesn't fit doesn't hold up those behind it" {
  expect packed(10, [candidate("huge", 11, urgent_stops: 1), candidate("exact", 10)]) == ["exact"]
  expect packed(10, []).is_empty()
}

test "a title that's offered twice takes its room once" {
  expect packed(10, [candidate("a", 4), candidate("a", 4), candidate("b", 6)]) == ["a", "b"]
}

type Small = Int where 1 <= it <= 12

test "a title is left out only for want of room after those that are at least as pressing" (
  capacity: Small,
  drawn: [(Small, Small, Bool)],
) {
  candidates = List.filled_by(drawn.size, i => {
    (bytes, stops, is_urgent) = drawn[i]
    candidate("t{i}", bytes, stops, if is_urgent { 1 } else { 0 })
  })

  load = pack(capacity, candidates)
  expect load.used_bytes() <= capacity
  for left in candidates.filter(each => not load.contents.has(each.id)) {
    ahead = candidates.filter(other => {
      load.contents.has(other.id)
        and (other.urgent_stops, other.stops) >= (left.urgent_stops, left.stops)
    })

    expect ahead.sum(other => other.title.bytes) + left.title.bytes > capacity
  }
}
