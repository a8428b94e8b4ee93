import ./examples { club, offer, on, stocked }

// Day 7 is the last on which to ship a copy to the club, and the one at its branch is out.
fn waiting_for_a_van(others: [Str]) -> Title {
  var title = stocked(["north"] + others)
  title.reserve(club(1, 10, 10), on(0))
  _ = title.lend(0, "ann", on(6))
  title
}

test "a club that's waiting for today's van stops no renewal that it doesn't need" {
  var title = waiting_for_a_van(["south"])
  expect title.renew(0, on(7)).due == 28
}

test "a copy that arrives for a reader isn't taken back for a club that's waiting for a van" {
  var title = waiting_for_a_van(["south", "west"])
  title.join("bo", "south")
  expect title.scan(2, "west", 6) == :in_transit("south", 9, offer("bo", 16))
  expect title.scan(2, "south", 7) == :at_branch("south", offer("bo", 16))
  _ = title.lend(2, "bo", on(7))
}

test "a new club can't take a copy that may be the only one left to catch today's van" {
  var title = waiting_for_a_van(["south", "west"])
  at_south = Reservation { ..club(1, 8, 9), branch: "south" }
  expect title.reserve(at_south, on(7)) fails :too_few_copies(0)

  // Now south has one to ship as well, whatever west has done.
  _ = title.add_item("another", "south")
  title.reserve(at_south, on(7))
}

test "on the last day to ship, a branch keeps the copy that its own club needs" {
  var title = waiting_for_a_van(["south", "west"])
  title.reserve(Reservation { ..club(1, 10, 10), id: "own", branch: "south" }, on(6))
  expect title.scan(1, "south", 7) == :at_branch("south", :club("own"))
  expect title.scan(2, "west", 7) == :in_transit("north", 10, :club("10"))
}

test "a late club's copy is left to another shelf only if tomorrow's van is in time to collect" {
  var title = stocked(["south", "west", "north"])
  title.reserve(club(1, 10, 50), on(0))
  title.remove_item(2)

  // The club can collect until day 17.
  if each(true, false) {
    _ = title.lend(1, "ann", on(13))
  } else {
    expect title.lend(1, "ann", on(14)) fails :club_would_be_short
    expect title.scan(1, "west", 14) == :in_transit("north", 17, :club("10"))
  }
}

test "on the last day to ship, a club that can be on time gets the copy in hand before a late one" {
  var title = stocked(["north", "north", "north"])
  title.reserve(club(1, 28, 31), on(0))
  for item in 0..2 { _ = title.lend(item, "ann", on(0)) }
  title.reserve(Reservation { ..club(1, 31, 50), branch: "south" }, on(0))
  title.remove_item(2)

  // The other copy could serve either club, until it's handed in at the late one's own branch.
  expect title.scan(0, "west", 28) == :in_transit("south", 31, :club("31"))
  expect title.scan(1, "north", 28) == :at_branch("north", :club("28"))
  expect title.shortfalls_on(28) == [0, 0]
}

test "the desk's short loan can't count on a copy leaving another shelf today" {
  var title = stocked(["north", "south"])
  for first_day in [10, 30] { title.reserve(club(1, first_day, 40), on(0)) }
  expect title.lend(0, "ann", on(7), 1) fails :club_would_be_short
  expect title.lend(1, "ann", on(7), 1).due == 20
}
