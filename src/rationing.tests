import server/scenarios { Reply, day, kill, start, wait }
import ./scenes {
  check_in, disk_of, instructions, pack, publish, request, send, status_of, take_inventory,
  titles_in, visit, visit_without_inventory, want, with_catalog,
}

fn refused(room: Int, reserve: Int, bids: [(Str, Group, Int)]) -> List<Text> {
  refuse(bids.map(((id, group, bytes)) => Bid { id, group, bytes }), room, reserve).keys().sorted()
}

test "room goes by group, then to the smallest, then by id" {
  bids: List<(Str, Group, Int)> = [
    ("a", :other, 2),
    ("c", :other, 1),
    ("b", :other, 1),
    ("d", :new_edition, 3),
    ("e", :urgent, 4),
  ]
  for (room, without) in [(11, ""), (10, "a"), (8, "ac"), (7, "abc"), (4, "abcd"), (3, "abce")] {
    expect refused(room, 0, bids).join("") == without
  }

  expect refused(0, 0, bids).size == 5 and refused(0, 0, []).is_empty()
}

test "only the third group has to leave the reserve" {
  expect refused(10, 7, [("a", :other, 3)]).is_empty()
  expect refused(10, 8, [("a", :other, 3)]) == ["a"]
  expect refused(10, 99, [("a", :urgent, 3), ("b", :new_edition, 7)]).is_empty()
}

fn carried(trip: Reply) -> List<Text> { titles_in(trip, "contents").sorted() }

test "a school is sent what fits, and each promised edition keeps its room" with scenarios {
  with_catalog(() => {
    want("a", ["bio", "chem", "dict"])
    request("a", "zoo", is_urgent: true)
    take_inventory("a", 65)
    expect disk_of("a") == (65, 65, 45)

    red = send("red", [("a", 5)])
    expect carried(red) == ["dict", "zoo"] and red.json_at("left_out") == "[]"
    expect titles_in(instructions(red), "install") == ["zoo", "dict"]
    no_space = `[{"title":"bio","edition":1,"bytes":30,"urgent":false},`
      + `{"title":"chem","edition":1,"bytes":20,"urgent":false}]`
    expect instructions(red).json_at("no_space") == no_space and red.int_at("stops.0.no_space") == 2
    expect status_of("a", "bio") == "waiting" and status_of("a", "chem") == "waiting"
    expect disk_of("a") == (65, 5, 45)

    publish("dict", 2, 4)
    blue = send("blue", [("a", 1)])
    expect titles_in(blue, "contents") == ["zoo", "dict"] and blue.int_at("contents.1.edition") == 2
    expect disk_of("a") == (65, 1, 49)

    _ = check_in(red, [])
    expect disk_of("a") == (65, 11, 39)
    kill()
    start([])
    expect disk_of("a") == (65, 11, 39)

    publish("bio", 2, 1)
    take_inventory("a", 500)
    expect instructions(red).json_at("no_space") == no_space
  })
}

test "a title counts only at the stops that chose it, and only they install it" with scenarios {
  drive = each("small", "red")
  with_catalog(() => {
    want("a", ["chem"])
    request("a", "bio", is_urgent: true)
    take_inventory("a", 25)
    want("b", ["bio", "chem", "dict"])

    trip = send(drive, [("a", 0), ("b", 0)])
    expect instructions(trip).json_at("no_space")
      == `[{"title":"bio","edition":1,"bytes":30,"urgent":true}]`
    expect titles_in(instructions(trip), "install") == ["chem"]
    expect instructions(trip, "b").json_at("no_space") == "[]"
      and trip.int_at("stops.1.no_space") == 0
    expect titles_in(instructions(trip, "b"), "install") == carried(trip)
    if drive == "small" {
      expect carried(trip) == ["chem", "dict"]
      expect trip.json_at("left_out")
        == `[{"title":"bio","bytes":30,"urgent":false,"reason":"no_room"}]`
    } else {
      expect carried(trip) == ["bio", "chem", "dict"]
    }
  })
}

test "the reserve is kept for urgent titles and new editions" with scenarios {
  with_catalog(() => {
    publish("bio", 2, 30)
    scenes.set_reserve("a", 40)
    want("a", ["bio", "chem", "dict"])  // This saves the school again, without a reserve.
    take_inventory("a", 80, [("bio", 1, true)])
    red = instructions(pack("red"))
    expect titles_in(red, "install") == ["bio", "dict"] and titles_in(red, "no_space") == ["chem"]
    expect disk_of("a") == (80, 40, 20)

    request("a", "chem", is_urgent: true)
    expect carried(pack("blue")) == ["chem"]
    expect disk_of("a") == (80, 20, 20)
  })
}

test "an earlier edition that's incomplete gives no claim on the reserve" with scenarios {
  is_complete = each(true, false)
  with_catalog(() => {
    publish("bio", 2, 30)
    want("a", ["bio"])
    scenes.set_reserve("a", 40)
    take_inventory("a", 30, [("bio", 1, is_complete)])
    expect carried(pack("red")).has("bio") == is_complete
  })
}

test "a removal gives no room until an inventory shows it" with scenarios {
  with_catalog(() => {
    publish("bio", 2, 30)
    want("a", ["chem"])
    take_inventory("a", 19, [("bio", 1, true), ("bio", 2, true)])
    red = pack("red")
    expect carried(red).is_empty() and titles_in(instructions(red), "no_space") == ["chem"]
    expect instructions(red).json_at("remove") == `[{"title":"bio","edition":1,"replaced_by":2}]`
    expect disk_of("a") == (19, 19, 1)

    _ = check_in(red, [visit("a", Clock.now(), [("bio", 2, true)], 49)])
    expect carried(pack("blue")) == ["chem"]
    expect disk_of("a") == (49, 29, 0)
  })
}

test "an overdue title keeps its room until an inventory shows that it's missing" with scenarios {
  with_catalog(() => {
    want("a", ["zoo"])
    take_inventory("a", 50)
    red = pack("red")
    expect carried(red) == ["zoo"]
    _ = check_in(red, [visit_without_inventory("a")])
    request("a", "dict", is_urgent: true)
    wait(day * 31)
    expect status_of("a", "zoo") == "overdue" and disk_of("a") == (50, 0, 10)

    blue = pack("blue")
    expect carried(blue) == ["zoo"] and titles_in(instructions(blue), "no_space") == ["dict"]
    _ = check_in(blue, [visit("a", Clock.now(), [], 50)])
    expect disk_of("a") == (50, 50, 10)

    green = pack("green")
    expect carried(green) == ["dict"] and titles_in(instructions(green), "no_space") == ["zoo"]
    expect status_of("a", "zoo") == "overdue"
  })
}

test "a title that's larger than the drive takes no room, and is left out" with scenarios {
  with_catalog(() => {
    want("a", ["bio"])
    request("a", "huge", is_urgent: true)
    take_inventory("a", 160)
    red = pack("red")
    expect carried(red) == ["bio"] and instructions(red).json_at("no_space") == "[]"
    expect red.json_at("left_out")
      == `[{"title":"huge","bytes":150,"urgent":true,"reason":"larger_than_drive"}]`
    expect disk_of("a") == (160, 130, 20)
  })
}

test "room that's taken by a title that's left out isn't given to another" with scenarios {
  with_catalog(() => {
    want("a", ["dict"])
    request("a", "zoo", is_urgent: true)
    take_inventory("a", 55)
    for title in ["bio", "chem", "dict"] { request("b", title, is_urgent: true) }

    red = send("red", [("a", 0), ("b", 0)])
    expect carried(red) == ["bio", "chem", "dict"] and titles_in(red, "left_out") == ["zoo"]
    expect instructions(red).json_at("install") == "[]"
      and titles_in(instructions(red), "no_space") == ["dict"]
    expect disk_of("a") == (55, 55, 5)
  })
}

test "a drive that's written off and then turns up can overfill a disk" with scenarios {
  with_catalog(() => {
    request("a", "bio", is_urgent: false)
    take_inventory("a", 30)
    red = pack("red")
    _ = check_in(red, [])
    request("a", "chem", is_urgent: true)
    blue = instructions(pack("blue"))
    expect titles_in(blue, "install") == ["chem"] and titles_in(blue, "no_space") == ["bio"]

    wait(1s)
    _ = check_in(red, [visit_without_inventory("a")])
    for title in ["bio", "chem"] { expect status_of("a", title) == "probably_delivered" }
    expect disk_of("a") == (30, 0, 20)
  })
}
