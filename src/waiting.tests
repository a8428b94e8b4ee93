import ./examples { offer, on, stocked }

test "copies go to readers in the order that they joined, wherever each of them is" {
  var title = stocked(["north", "north", "north"])
  title.join("ann", "north")
  title.join("bo", "north")
  title.join("ann", "south")
  expect title.scan(0, "north", 0) == :in_transit("south", 3, offer("ann", 10))
  expect title.scan(1, "north", 0) == :at_branch("north", offer("bo", 7))
  expect title.scan(2, "north", 0) == :at_branch("north", :anyone)
  expect title.scan(0, "south", 2) == :at_branch("south", offer("ann", 10))
  expect title.scan(0, "south", 5) == :at_branch("south", offer("ann", 10))

  expect title.lend(0, "bo", on(5)) fails :set_aside
  _ = title.lend(0, "ann", on(5))
  expect title.readers() == ["bo"]
}

test "a copy is freed when its reader leaves, or borrows another" {
  var title = stocked(["north", "north"])
  title.join("ann", "north")
  _ = title.scan(0, "north", 0)
  if each(true, false) { title.leave("ann") } else { _ = title.lend(1, "ann", on(0)) }
  expect title.readers() == [] and title.items[0].place == :at_branch("north", :undecided)
}

test "a waiting list has a quota" {
  var title = stocked([])
  for reader in 0..max_waiting { title.join("{reader}", "north") }
  expect title.join("ann", "north") fails :too_many_waiting
  title.join("0", "south")
}
