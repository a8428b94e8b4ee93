import ./examples { club, offer, on, short_offer, stocked }

test "a reader gets more time only while a full loan from their last day would leave its margin" {
  var title = stocked(["north"])
  title.reserve(club(1, 43, 50), on(0))
  title.join("ann", "north")
  _ = title.scan(0, "north", 0)
  was = copy title
  expect title.extend(0, 6, on(0)) fails :club_would_be_short
  expect title == was

  title.extend(0, 5, on(0))
  expect title.extend(0, 1, on(0)) fails :club_would_be_short
  title.catch_up(on(12))
  expect title.lend(0, "ann", on(12)).due == 33 and title.shortfalls_on(12) == [0]
}

test "more time for one reader never costs another the copy that's set aside for them" {
  var title = stocked(["north", "north"])
  title.reserve(club(1, 40, 50), on(0))
  for reader in ["ann", "bo"] { title.join(reader, "north") }
  for item in 0..2 { _ = title.scan(item, "north", 0) }
  (first, second) = each((0, 1), (1, 0))
  title.extend(first, 14, on(0))
  expect title.extend(second, 3, on(0)) fails :club_would_be_short
  title.catch_up(on(7))
  expect title.items.all(item => item.place.offer() is not none)
}

test "a club that's short anyway doesn't stop a reader getting more time" {
  var title = stocked(["north", "south"])
  title.reserve(club(1, 1, 1), on(-5))
  title.join("ann", "south")
  expect title.scan(1, "south", 0) == :at_branch("south", offer("ann", 7))
  title.remove_item(0)
  title.catch_up(on(0))
  title.extend(0, 14, on(0))
  expect title.shortfalls_on(0) == [1] and title.items[0].place.offer()?.collect_by == 21
}

test "a short offer keeps its due date, and the days that its reader had asked for" {
  var title = held_for_a_club(["north"])
  title.join("ann", "north", 7)
  _ = title.scan(0, "north", 0)
  title.join("ann", "north", each(none, some(1), some(7), some(19)))
  if each(false, true) { title.cancel(0) }
  expect title.extend(0, each(7, 13, 14), on(0)) fails :too_few_days
  title.extend(0, 6, on(0))
  expect title.scan(0, "north", 13) == :at_branch("north", short_offer("ann", 13, 20))
  expect title.lend(0, "ann", on(13)).due == 20
}

test "a short offer that an earlier release saved gets no more time, and is lent as before" {
  var title = held_for_a_club(["north"])
  title.join("ann", "north", 1)
  saved = Offer { reader: "ann", collect_by: 7, is_costly_to_miss: true, due: 20 }
  title.items[0].place = :at_branch("north", :reader(saved))
  expect title.extend(0, 1, on(0)) fails :too_few_days
  expect title.lend(0, "ann", on(7)).due == 20
}

test "missing a later date for a short offer only clears the reader's min_days" {
  var title = held_for_a_club(["north"])
  title.join("ann", "north", 7)
  _ = title.scan(0, "north", 0)
  title.extend(0, 2, on(7))
  title.catch_up(on(9))
  expect title.has_offers() and title.waiting[0].min_days == 7
  title.catch_up(on(10))
  expect not title.has_offers() and title.waiting[0].min_days is none
}

test "missing a later date costs nothing if the reader first had fewer than the pickup days" {
  var title = stocked(["north"])
  title.reserve(club(1, 33, 40), on(0))
  title.join("ann", "north")
  expect title.scan(0, "north", 0) == :at_branch("north", offer("ann", 2, is_costly_to_miss: false))
  title.cancel(0)
  title.extend(0, 14, on(0))
  title.catch_up(on(17))
  expect not title.has_offers() and title.readers() == ["ann"]
}

test "a little more time on a new offer doesn't take back the later day that the reader was given" {
  var title = stocked(["north", "north"])
  title.join("ann", "north")
  _ = title.scan(1, "north", 0)
  title.extend(1, 14, on(0))
  title.remove_item(1)
  title.reserve(club(1, 38, 50), on(0))
  expect title.scan(0, "north", 0) == :at_branch("north", offer("ann", 7, is_costly_to_miss: false))
  title.cancel(0)
  title.extend(0, 1, on(0))
  expect title.scan(0, "north", 13) == :at_branch("north", offer("ann", 21))
  title.catch_up(on(21))
  expect title.readers() == ["ann"]
}
