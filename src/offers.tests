import ./examples { club, offer, on, short_offer, stocked }

test "as a club's date nears, a reader gets less time to collect, and then has to come for it" {
  var title = stocked(["north"])
  title.reserve(club(1, 50, 60), on(0))
  title.join("ann", "south")
  title.join("bo", "north")
  (day, place): (Day, Place) = each(
    (9, :in_transit("south", 12, offer("ann", 19))),
    (10, :in_transit("south", 13, offer("ann", 19, is_costly_to_miss: false))),
    (16, :in_transit("south", 19, offer("ann", 19, is_costly_to_miss: false))),
    (17, :at_branch("north", offer("ann", 19, is_costly_to_miss: false))),
    (19, :at_branch("north", offer("ann", 19, is_costly_to_miss: false))),
    (20, :at_branch("north", :club("50"))),
  )

  expect title.scan(0, "north", day) == place
}

test "while a club is short anyway, an offer is still only cut short for a club that needs it" {
  var title = stocked(["south", "west", "north"])
  title.reserve(Reservation { ..club(1, 1, 1), branch: "west" }, on(0))
  title.join("ann", "north")
  expect title.scan(0, "south", 0) == :in_transit("north", 3, offer("ann", 10))
  (first_day, collect_by) = each((41, 10), (40, 9))
  title.reserve(club(1, first_day, 50), on(0))
  for _ in 0..2 { title.remove_item(1) }
  expect title.scan(0, "north", 1)
    == :at_branch("north", offer("ann", collect_by, is_costly_to_miss: collect_by == 10))
  expect title.shortfalls_on(1) == [1, 0]
}

test "a short offer lasts until its reader's last day, if that leaves their min_days" {
  var title = held_for_a_club(["south"])
  title.join("ann", "north", 7)
  expect title.scan(0, "south", 0) == :in_transit("north", 3, short_offer("ann", 10, 20))
  (min_days, collect_by): (SomeDays, Day) = each((7, 10), (11, 9), (12, 8), (13, 7))
  title.join("ann", "north", min_days)

  // Missing it still clears her `min_days` if it waited for all of the pickup days.
  is_costly_to_miss = collect_by >= 8
  expect title.scan(0, "north", 1)
    == :at_branch("north", short_offer("ann", collect_by, 20, min_days, is_costly_to_miss))
  title.catch_up(on(11))
  expect title.readers() == ["ann"] and (title.waiting[0].min_days is none) == is_costly_to_miss
}

test "a reader's last day outlasts their offer, but not their place in line" {
  var title = stocked(["south", "north"])
  title.join("ann", "north")
  expect title.scan(0, "south", 0) == :in_transit("north", 3, offer("ann", 10))
  title.remove_item(0)
  has_left = each(true, false)
  if has_left { title.leave("ann") }
  title.join("ann", "north")
  expect title.scan(0, "north", 1)
    == :at_branch("north", offer("ann", if has_left { 8 } else { 10 }))
}
