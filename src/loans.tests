import random
import ./examples { club, on, stocked }
import ./planner { Shortfall }

test "a copy is lent up to the last day that leaves its margin" {
  var title = stocked(["north"])
  title.reserve(club(1, 40, 50), on(0))
  expect title.lend(0, "ann", on(10)) fails :club_would_be_short
  expect title.lend(0, "ann", on(9)) == Loan { borrower: "ann", branch: "north", due: 30 }
  expect title.lend(0, "bo", on(9)) fails :not_at_a_branch
  expect title.shortfalls_on(37) == [0] and title.shortfalls_on(38) == [1]
}

test "a copy that was planned for a club is lent if another can take its place" {
  var title = stocked(["north", "south"])
  title.reserve(club(1, 10, 50), on(0))
  expect title.lend(0, "ann", on(each(7, 8))) fails :club_would_be_short
  _ = title.lend(0, "ann", on(6))
  expect title.lend(1, "bo", on(each(6, 7))) fails :club_would_be_short
}

test "a renewal is refused if it would leave a club short" {
  var title = stocked(["north", "north"])
  expect title.renew(0, on(0)) fails :not_on_loan
  for item in 0..2 { _ = title.lend(item, "ann", on(0)) }
  title.reserve(club(1, 40, 50), on(0))
  expect title.renew(0, on(20)).due == 41
  expect title.renew(1, on(10)) fails :club_would_be_short
  expect title.renew(1, on(9)).due == 30
}

test "an overdue copy can't be renewed while a club lacks it" {
  var title = stocked(["north"])
  _ = title.lend(0, "ann", on(0))
  title.reserve(club(1, 31, 50), on(0))
  expect title.shortfalls_on(29) == [1]
  expect title.renew(0, on(each(29, 31, 35))) fails :club_would_be_short
  expect title.renew(0, on(39)).due == 60
}

test "a copy can't be renewed if it could still be handed in at a short club's own branch" {
  var title = stocked(["north"])
  _ = title.lend(0, "ann", on(0))
  title.reserve(club(1, 31, 50), on(0))

  // The club can collect until day 38, so it's too late for a transfer.
  expect title.renew(0, on(each(36, 37, 38))) fails :club_would_be_short
}

test "a renewal doesn't shorten a loan that was made under a longer policy" {
  var title = stocked(["north", "north"]), today = on(1)
  _ = title.lend(0, "ann", on(0))
  title.reserve(club(1, 20, 50), on(0))
  today.policy.loan_days = 1
  expect title.renew(0, today).due == 21
  title.remove_item(1)
  expect title.renew(0, today) fails :club_would_be_short
}

test "nobody borrows or renews ahead of a reader who has no copy yet" {
  var title = stocked(["north", "north"])
  _ = title.lend(0, "cy", on(0))
  for reader in ["ann", "bo"] { title.join(reader, "north") }
  expect title.renew(0, on(5)) fails :readers_ahead
  expect title.lend(1, each("bo", "cy"), on(5)) fails :readers_ahead
  _ = title.lend(1, "ann", on(5))
  title.leave("bo")
  expect title.renew(0, on(5)).due == 26
}

test "a borrower who's on the list renews once every other reader has a copy set aside" {
  var title = stocked(["north", "north"])
  _ = title.lend(0, "ann", on(0))
  for reader in ["bo", "ann"] { title.join(reader, "north") }
  expect title.renew(0, on(5)) fails :readers_ahead
  title.check_in(1, "north", on(5))
  expect title.renew(0, on(5)).due == 26
  expect title.waiting.map(waiter => waiter.reader) == ["bo", "ann"]
}

test "a club collects its copies at its branch, from its first day" {
  var title = stocked(["north", "north", "north", "south"])
  title.reserve(club(2, 10, 40), on(0))
  expect title.lend_to_club(0, 0, on(each(9, 18))) fails :not_collection_day
  expect title.lend_to_club(3, 0, on(10)) fails :wrong_branch
  expect title.lend_to_club(2, 0, on(10)).due == 40
  expect title.lend_to_club(2, 0, on(10)) fails :not_at_a_branch
  expect title.renew(2, on(10)) fails :club_loan
  expect title.lend_to_club(1, 0, on(17)).borrower == "lee"
  expect title.lend_to_club(0, 0, on(17)) fails :all_collected
}

test "a club can't collect a copy that an earlier club is still to collect" {
  var title = stocked(["north", "north"])
  title.reserve(club(1, 10, 40), on(0))
  title.reserve(club(1, 11, 40), on(0))
  title.remove_item(1)
  expect title.lend_to_club(0, 1, on(11)) fails :club_would_be_short
  _ = title.lend_to_club(0, 0, on(11))
}

test "the earlier of two late clubs gets the first copy, even if the other order would serve both" {
  var title = stocked(["north", "north", "south", "south"])
  title.reserve(club(1, 7, 8), on(0))
  title.reserve(club(1, 6, 30), on(0))
  for day in [5, 6] {
    title.remove_item(0)
    title.check_in(1, "south", on(day))
  }

  expect title.plan(on(7)).shortfalls.all(it => it == Shortfall { on_the_day: 1, in_the_end: 0 })
  expect title.scan(0, "north", 8) == :at_branch("north", :club("6"))
  expect title.lend_to_club(0, 0, on(8)) fails :club_would_be_short
  _ = title.lend_to_club(0, 1, on(8))
}

// Clubs crowd two branches, and then copies are lost, overdue or still on a van.
test "on any day, a club is only refused a copy at its branch for the clubs there that come first" (
  seed: u64,
) {
  var rng = random.new(seed), title = stocked([])
  branches: List<Text> = ["north", "south"]
  for at in 0..9 { _ = title.add_item("c{at}", branches[rng.below(2)]) }
  for at in 0..6 {
    first_day = rng.below(8)
    wanted = club(1 + rng.below(2), first_day, first_day + rng.below(10))
    branch = branches[rng.below(2)]
    title.reserve(Reservation { ..wanted, id: "{at}", branch }, on(0)) catch _ {}
  }

  for edit item in title.items {
    match rng.below(4) {
      0 => item.place = :in_transit(branches[rng.below(2)], rng.below(12), :undecided)
      1 => item.place = :on_loan(Loan { borrower: "eve", branch: "north", due: rng.below(10) - 10 })
      else => {}
    }
  }

  for day in 0..15 {
    for at in 0..title.reservations.size {
      for item in 0..title.items.size {
        var served = copy title
        _ = served.lend_to_club(item, at, on(day)) catch refusal {
          if refusal is :club_would_be_short { expect not title.has_a_copy_left_for(at, day) }
          continue
        }

        expect title.has_a_copy_left_for(at, day)
        if rng.below(8) == 0 { title = served }
      }
    }
  }
}

// Whether the club's branch has more copies today than the clubs ahead of it there may collect.
fn Title.has_a_copy_left_for(self, reservation: Size, day: Day) -> Bool {
  own = @reservations[reservation]
  var left = @items.count(item => match item.place {
    :at_branch(branch, _) => branch == own.branch
    :in_transit(to, arrives, _) => to == own.branch and arrives == day
    :on_loan(_) => false
  })

  for at, other in @reservations {
    is_ahead = (other.first_day, at) < (own.first_day, reservation)
    if is_ahead and other.branch == own.branch and day <= min(other.first_day + 7, other.last_day) {
      left -= other.copies - other.collected
    }
  }

  left > 0
}
