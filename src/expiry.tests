import ./examples { club, offer, on, short_offer, stocked }

test "a reader who doesn't collect a full loan in time loses their place" {
  var title = stocked(["north"])
  for reader in ["ann", "bo"] { title.join(reader, "north") }
  _ = title.scan(0, "north", 0)
  expect title.scan(0, "north", 7) == :at_branch("north", offer("ann", 7))
  expect title.scan(0, "north", 8) == :at_branch("north", offer("bo", 15))
  expect title.readers() == ["bo"]
}

test "a reader keeps their place if the offer that they miss is at a branch that they've left" {
  var title = stocked(["north"])
  for reader in ["ann", "bo"] { title.join(reader, "north") }
  _ = title.scan(0, "north", 0)
  title.join("ann", "south")
  expect title.scan(0, "north", 8) == :in_transit("south", 11, offer("ann", 18))
  expect title.readers() == ["ann", "bo"]
}

test "a reader who had fewer than the pickup days to collect keeps their place" {
  var title = stocked(["north"])
  title.reserve(club(1, 33, 60), on(0))
  title.join("ann", "north")
  expect title.scan(0, "north", 0) == :at_branch("north", offer("ann", 2, is_costly_to_miss: false))
  expect title.scan(0, "north", 3) == :at_branch("north", :club("33"))
  expect title.readers() == ["ann"]
}

test "a reader whose copy doesn't arrive gets the next one" {
  var title = stocked(["south", "north"])
  for reader in ["ann", "bo"] { title.join(reader, "north") }
  _ = title.scan(0, "south", 0)
  expect title.scan(1, "north", 4) == :at_branch("north", offer("ann", 11))
  expect title.scan(0, "north", 5) == :at_branch("north", offer("bo", 12))
}

test "a reader keeps their min_days if the short offer that they miss is at a branch they've left" {
  var title = held_for_a_club(["north"])
  title.join("ann", "north", 7)
  _ = title.scan(0, "north", 0)
  (branch, min_days): (Text, SomeDays?) = each(("south", some(5)), ("north", none))
  title.join("ann", branch, 5)
  title.catch_up(on(8))
  expect title.waiting == [Waiter { reader: "ann", branch, ticket: 0, min_days, last_day: 7 }]
}

test "a reader keeps their min_days if their short offer's copy doesn't arrive" {
  var title = held_for_a_club(["north"])
  title.join("ann", "south", 7)
  expect title.scan(0, "north", 0) == :in_transit("south", 3, short_offer("ann", 10, 20))
  title.catch_up(on(each(4, 11)))
  expect not title.has_offers() and title.waiting[0].min_days == 7
}
