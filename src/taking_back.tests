import ./examples { club, offer, on, stocked }

test "a club that goes short gets the copy of the reader who joined last" {
  var title = stocked(["north", "north", "north"])
  title.reserve(club(1, 20, 60), on(0))
  for reader in ["ann", "bo"] { title.join(reader, "north") }
  for item in 0..2 { _ = title.scan(item, "north", 0) }
  title.remove_item(2)
  title.catch_up(on(1))
  expect title.item_offered_to("ann") == 0 and title.item_offered_to("bo") is none
  expect title.readers() == ["ann", "bo"] and title.shortfalls_on(1) == [0]
}

test "a club that goes short when one offer is taken back gets another at once" {
  var title = stocked(["north", "south", "north"])
  title.reserve(club(1, 0, 50), on(0))
  title.reserve(club(1, 38, 50), on(0))
  for (reader, branch) in [("ann", "north"), ("bo", "south")] { title.join(reader, branch) }
  expect title.scan(0, "north", 0) == :at_branch("north", offer("ann", 7))
  expect title.scan(1, "south", 5) == :at_branch("south", offer("bo", 12))

  // Only Ann's copy can reach the first club, and the second was to have it after her.
  title.remove_item(2)
  title.catch_up(on(5))
  expect title.shortfalls_on(5) == [0, 0]
}

test "a reader keeps their place if a club needed their copy before the offer ran out" {
  var title = stocked(["north", "north"])
  _ = title.lend(1, "cy", on(0))
  title.reserve(club(1, 40, 60), on(0))
  title.join("ann", "north")
  expect title.scan(0, "north", 22) == :at_branch("north", offer("ann", 29))

  // Cy's copy stops counting on day 29, but nobody looks until Ann's time is up.
  title.catch_up(on(30))
  expect title.readers() == ["ann"]
}

test "a short offer is taken back for a club, from the reader who joined last" {
  var title = stocked(["north", "north", "north"])
  title.reserve(club(1, 20, 60), on(0))
  title.reserve(club(2, 30, 60), on(0))
  for reader in ["ann", "bo"] { title.join(reader, "north", 14) }
  for item in 0..2 { expect title.scan(item, "north", 0).offer()?.due == 20 }
  title.remove_item(2)
  title.catch_up(on(1))
  expect title.item_offered_to("ann") == 0 and title.item_offered_to("bo") is none
  expect title.waiting.map(waiter => waiter.min_days) == [14, 14]
}
