import ./examples { club, on, stocked }

test "a reservation is confirmed only if its copies can be there in time" {
  var title = stocked(["north", "south", "south"])
  expect title.reserve(club(4, 30, 40), on(0)) fails :too_few_copies(3)
  expect title.reserve(club(3, each(2, 3), 40), on(0)) fails :too_few_copies(1)
  title.reserve(club(3, 4, 40), on(0))
  expect title.shortfalls_on(0) == [0]
}

test "a new reservation can't take a confirmed club's copies, even if it starts first" {
  var title = stocked(["north", "north", "north"])
  title.reserve(club(2, 50, 60), on(0))
  expect title.reserve(club(2, 30, 41), on(0)) fails :too_few_copies(1)
  expect title.reserve(club(2, 69, 80), on(0)) fails :too_few_copies(1)
  title.reserve(club(3, 30, 40), on(0))
  title.reserve(club(3, 70, 80), on(0))
  expect title.shortfalls_on(0) == [0, 0, 0]
}

test "a reservation's dates have to be in order, and not past or too far off" {
  var title = stocked(["north"])
  (first_day, last_day) = each((9, 20), (21, 20), (20, 1_111))
  expect title.reserve(club(1, first_day, last_day), on(10)) fails :bad_dates
  title.reserve(club(1, 10, 1_110), on(10))
}

test "canceling frees a club's copies" {
  var title = stocked(["north"])
  title.reserve(club(1, 30, 40), on(0))
  title.cancel(0)
  title.reserve(club(1, 31, 40), on(0))
}

test "a new club can't have a copy that's set aside for a reader" {
  var title = stocked(["north", "north"])
  title.join("ann", "north")
  _ = title.scan(0, "north", 0)
  expect title.reserve(club(2, 37, 60), on(0)) fails :too_few_copies(1)
  title.reserve(club(1, 0, 10), on(0))
  expect title.lend_to_club(0, 0, on(0)) fails :set_aside
}

test "a new reservation can't count on a copy that a short club would get when it's returned" {
  var title = stocked(["north", "north", "north"])
  title.reserve(club(1, 20, 50), on(0))
  for item in 0..2 { _ = title.lend(item, "ann", on(0)) }
  title.remove_item(2)
  expect title.shortfalls_on(0) == [1]

  // Both loans are due on day 21, and the first club can collect one of them until day 27.
  expect title.reserve(club(2, 35, 50), on(0)) fails :too_few_copies(1)
  title.reserve(club(1, 35, 50), on(0))
  title.reserve(club(2, 60, 70), on(0))
  for item in 0..2 { title.check_in(item, "north", on(21)) }
  expect title.shortfalls_on(21) == [0, 0, 0]
}

test "a new reservation can't count on a copy that could beat another club's late shipment" {
  var title = stocked(["north", "north", "south"])
  _ = title.lend(0, "ann", on(0))
  title.reserve(club(1, 28, 50), on(27))
  title.remove_item(1)
  expect title.scan(1, "south", 27) == :in_transit("north", 30, :club("28"))
  expect title.reserve(
    Reservation { ..club(1, 31, 50), branch: "south" },
    on(27),
  ) fails :too_few_copies(0)
}

test "a new reservation can't count on a copy that could be shipped late to a short club in vain" {
  var title = stocked(["north", "north", "north"])
  title.reserve(club(1, 24, 50), on(0))
  for item in 0..2 { _ = title.lend(item, "ann", on(0)) }
  title.remove_item(2)

  // The first club can collect until day 31, so a copy that's sent to it can be at south by day 34.
  (branch, first_day): (Text, Day) = each(("south", 31), ("south", 34), ("north", 31))
  title.reserve(Reservation { ..club(1, first_day, 50), branch }, on(0)) catch refusal {
    expect refusal == :too_few_copies(0) and (branch, first_day) == ("south", 31)
    return
  }

  expect title.scan(0, "west", 26) == :in_transit("north", 29, :club("24"))
  expect title.scan(1, "north", 27) == :at_branch("north", :club("24"))
  expect title.shortfalls_on(27) == [0, 0]
}

test "copies that a club doesn't collect are freed, and its reservation ends after its last day" {
  var title = stocked(["north"])
  title.reserve(club(1, 10, 40), on(0))
  expect title.reserve(club(1, 20, 30), on(17)) fails :too_few_copies(0)
  title.reserve(club(1, 20, 30), on(18))

  title.catch_up(on(40))
  expect title.reservations.map(reservation => reservation.id) == ["10"]
  title.catch_up(on(41))
  expect title.reservations == []
}

test "a club that doesn't come leaves the next one time to get its copies" {
  var title = stocked(["north"]), today = on(0)
  today.policy.late_days = 0
  title.reserve(club(1, 10, 10), today)

  // The copy is kept to the end of day 10, and can only be shipped on day 11.
  next = Reservation { ..club(1, 13, 20), branch: "south" }
  expect title.reserve(next, today) fails :too_few_copies(0)
  title.reserve(Reservation { ..next, first_day: 14 }, today)
  for day in [10, 11] {
    today.day = day
    title.catch_up(today)
    title.check_in(0, "north", today)
  }

  expect title.items[0].place == :in_transit("south", 14, :club(next.id))
}
