import ./calendar { Day, Today }
import ./planner { Shortfall }

// A loan is 21 days and may be 7 days late, a transfer takes 3, and a copy waits 7 to be collected.
// So a copy that's lent on day 0 can be counted on for day 31.
fn on(day: Day) -> Today { Today { day, policy: calendar.first_policy } }

// Returns a title with a copy at each of these branches.
fn stocked(branches: [Str]) -> Title {
  var title = Title("Emma", "Austen")
  for at, branch in branches { _ = title.add_item("c{at}", branch) }
  title
}

// A club at the north branch, whose id is its first day.
fn club(copies: CopyCount, first_day: Day, last_day: Day) -> Reservation {
  Reservation {
    id: "{first_day}",
    leader: "lee",
    club: "Owls",
    branch: "north",
    copies,
    first_day,
    last_day,
  }
}

fn Title.shortfalls_on(self, day: Day) -> List<Int> {
  @plan(on(day)).shortfalls.map(shortfall => shortfall.on_the_day)
}

test "a reservation is confirmed only if its copies can be there in time" {
  var title = stocked(["north", "south", "south"])
  expect title.reserve(club(4, 30, 40), on(0)) fails :too_few_copies(3)
  expect title.reserve(club(3, 2, 40), on(0)) fails :too_few_copies(1)
  title.reserve(club(3, 3, 40), on(0))
  expect title.shortfalls_on(0) == [0]
}

test "a new reservation can't take a confirmed club's copies, even if it starts first" {
  var title = stocked(["north", "north", "north"])
  title.reserve(club(2, 50, 60), on(0))
  expect title.reserve(club(2, 30, 41), on(0)) fails :too_few_copies(1)
  expect title.reserve(club(2, 69, 80), on(0)) fails :too_few_copies(1)
  title.reserve(club(3, 30, 40), on(0))
  title.reserve(club(3, 70, 80), on(0))
  expect title.shortfalls_on(0) == [0, 0, 0]
}

test "a reservation's dates have to be in order, and not past or too far off" {
  var title = stocked(["north"])
  (first_day, last_day) = each((9, 20), (21, 20), (20, 1_111))
  expect title.reserve(club(1, first_day, last_day), on(10)) fails :bad_dates
  title.reserve(club(1, 10, 1_110), on(10))
}

test "canceling frees a club's copies" {
  var title = stocked(["north"])
  title.reserve(club(1, 30, 40), on(0))
  title.cancel(0)
  title.reserve(club(1, 31, 40), on(0))
}

test "when a copy is lost, the club that starts last goes short" {
  var title = stocked(["north", "north"])
  title.reserve(club(1, 35, 50), on(0))
  title.reserve(club(1, 30, 50), on(0))
  title.remove_item(0)
  expect title.shortfalls_on(0) == [1, 0]
}

test "copies that a club doesn't collect are freed, and its reservation ends after its last day" {
  var title = stocked(["north"])
  title.reserve(club(1, 10, 40), on(0))
  expect title.reserve(club(1, 20, 30), on(17)) fails :too_few_copies(0)
  title.reserve(club(1, 20, 30), on(18))

  title.catch_up(on(40))
  expect title.reservations.map(reservation => reservation.id) == ["10"]
  title.catch_up(on(41))
  expect title.reservations == []
}

test "a title has quotas of copies and reservations" {
  var title = stocked(List.filled(max_items, "north"))
  expect title.add_item("more", "north") fails :too_many_items
  for day in 0..max_reservations { title.reserve(club(1, day, 40), on(0)) }
  expect title.reserve(club(1, 30, 40), on(0)) fails :too_many_reservations
}
