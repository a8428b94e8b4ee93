import ./examples { club, offer, on, short_offer, stocked }
import ./title { Reservation }

test "a waiting reader gets one copy, from their own branch if it has one" {
  var title = stocked(["south", "north", "north"])
  _ = check_in_shelves(edit title, on(0))
  title.join("ann", "north")
  expect check_in_shelves(edit title, on(0)) == [1]
  expect title.items[1].place == :at_branch("north", offer("ann", 7))
  expect check_in_shelves(edit title, on(1)) == []
}

test "a club's copies are pulled on the first day that a loan no longer fits" {
  var title = stocked(["south", "north", "south"])
  title.reserve(club(3, 40, 50), on(0))
  _ = check_in_shelves(edit title, on(0))
  expect check_in_shelves(edit title, on(9)) == []
  expect check_in_shelves(edit title, on(10)) == [0, 1, 2]
  expect title.items[1].place == :at_branch("north", :club("40"))
  expect title.items[2].place == :in_transit("north", 13, :club("40"))
}

test "a canceled club's copies go back to the readers" {
  var title = stocked(["north", "north"])
  title.reserve(club(2, 10, 50), on(0))
  title.join("ann", "north")
  _ = check_in_shelves(edit title, on(0))
  title.cancel(0)
  expect check_in_shelves(edit title, on(1)) == [0, 1]
  expect title.items.map(item => item.place)
    == [:at_branch("north", offer("ann", 8)), :at_branch("north", :anyone)]
}

test "a branch's tasks run out, even if another branch has yet to do its own" {
  var title = stocked(["south", "north"])
  for first_day in [20, 21] { title.reserve(club(1, first_day, 50), on(0)) }
  expect pulls_at("north", title, on(0)).map(pull => pull.item) == [1]

  // Once south has shipped its copy, this one will be held for the other club.
  title.check_in(1, "north", on(0))
  expect pulls_at("north", title, on(0)) == []
}

test "on the last day to ship, every branch that has a spare is told to, until one has" {
  var title = stocked(["south", "west", "west"])
  title.reserve(club(1, 10, 10), on(0))
  for item in [1, 2] { title.check_in(item, "west", on(0)) }
  branch = each("south", "west")
  if each(true, false) { title.join("bo", "west") }
  pull = pulls_at(branch, title, on(7))[0]
  expect pull.place == :in_transit("north", 10, :club("10"))

  title.check_in(pull.item, branch, on(7))
  for other in ["south", "west"] {
    expect pulls_at(other, title, on(7)).all(it => it.place is not :in_transit("north", _, _))
  }
}

test "a held copy is pulled for each reader who'd be offered a short loan" {
  var title = stocked(["north", "north", "north"])
  title.reserve(club(3, 30, 40), on(0))
  _ = check_in_shelves(edit title, on(0))
  title.join("ann", "north")
  title.join("bo", "south", 7)
  title.join("cy", "north", 14)
  expect pulls_at("north", title, on(0)).map(pull => pull.place) == [
    :in_transit("south", 3, short_offer("bo", 10, 20)),
    :at_branch("north", short_offer("cy", 6, 20, min_days: 14, is_costly_to_miss: false)),
  ]

  expect pulls_at("north", title, on(10)).size == 1 and pulls_at("north", title, on(11)) == []
}

// South and north each hold a copy for a club of their own. Only Bo takes a short loan.
fn held_at_two_branches() -> Title {
  var title = stocked(["south", "north"])
  title.reserve(club(1, 30, 40), on(0))
  title.reserve(Reservation { ..club(1, 30, 40), id: "own", branch: "south" }, on(0))
  _ = check_in_shelves(edit title, on(0))
  title.join("ann", "south")
  title.join("bo", "north", 7)
  title
}

test "each branch whose copy would be offered for a short loan is told, until one has been" {
  var title = held_at_two_branches()
  (item, branch) = each((0, "south"), (1, "north"))
  expect pulls_at(branch, title, on(0)).map(pull => (pull.item, pull.place.offer()?.due))
    == [(item, 20)]
  title.check_in(item, branch, on(0))
  for other in ["south", "north"] {
    expect pulls_at(other, title, on(0)).all(pull => pull.place.offer() is none)
  }
}

test "taken together, the shelves give a short loan from its reader's own branch" {
  var title = held_at_two_branches()
  _ = check_in_shelves(edit title, on(0))
  expect title.items[1].place == :at_branch("north", short_offer("bo", 7, 20))
}
