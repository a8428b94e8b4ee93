// Why `plan` serves every club whenever any arrangement does. It keeps the rest of the clubs
// servable at each step: if an arrangement gives the next club some other copy than `plan` does,
// those two copies can trade places for good.
part of planner

// Whether some arrangement covers all that the clubs still lack.
spec fn can_finish(free: [Supply], needs: [Need], left: [Shortfall], today: Today) -> Bool {
  opaque
  any arrangement: Arrangement { finishes(arrangement.seats, free, needs, left, today) }
}

spec fn finishes(
  seats: [Seat],
  free: [Supply],
  needs: [Need],
  left: [Shortfall],
  today: Today,
) -> Bool {
  is_possible(seats, free, needs, today) and left.size == needs.size and every at in 0..needs.size {
    seats.count(seat => seat.need == at) == left[at].in_the_end
      and left[at].in_the_end <= needs[at].wanted
  }
}

// No copy has come late, and each club that lacks one has yet to have the turn for its own day.
spec fn is_on_schedule(left: [Shortfall], needs: [Need], all: [Turn], taken: Int) -> Bool {
  left.size == needs.size and every at in 0..needs.size {
    left[at].on_the_day == left[at].in_the_end
      and (left[at].in_the_end == 0 or any to_come in max(taken, 0)..all.size {
        all[to_come].need == at and all[to_come].by == needs[at].day
      })
  }
}

// No club that still lacks a copy has an earlier day than this one.
spec fn is_next(club: Int, left: [Shortfall], needs: [Need]) -> Bool {
  left.size == needs.size and 0 <= club < needs.size and every at in 0..needs.size {
    if left[at].in_the_end > 0 { needs[club].day <= needs[at].day }
  }
}

// The later this is, the less use a copy is to the clubs from `by` on. All copies that could be
// shipped in time for `by` are alike.
spec fn ready_to_leave(supply: Supply, by: Int, today: Today) -> Int {
  if leaves(supply, today) is some(day) { max(day, by - today.policy.transfer_days) } else { by }
}

// The first day on which the copy can be shipped.
spec fn leaves(supply: Supply, today: Today) -> Int? {
  match supply {
    :at(_, day) | :out(day) => day
    :left_behind(_) => today.day + 1
    :missing => none
  }
}

spec fn is_at_a_branch(supply: Supply) -> Bool { supply is :at(_, _) | :left_behind(_) }

// The order has every copy, and of two that are at branches, the one that's ready later is first.
spec fn is_latest_first(order: [Size], free: [Supply], today: Today) -> Bool {
  (every item in 0..free.size {
    any at in 0..order.size { order[at] == item }
  })
    and (every item in order { item < free.size })
    and every later in 0..order.size {
      every earlier in 0..later {
        if is_at_a_branch(free[order[earlier]]) and is_at_a_branch(free[order[later]]) {
          leaves(free[order[earlier]], today) is some(first)
            and leaves(free[order[later]], today) is some(second)
            and second <= first
        }
      }
    }
}

// Each choice is the least useful copy that's left, and none is passed up while there's room.
spec fn takes_least_useful(
  chosen: [Size],
  count: Int,
  free: [Supply],
  to: Str,
  by: Int,
  today: Today,
) -> Bool {
  (every item in chosen { item < free.size }) and every other in 0..free.size {
    if can_reach(free[other], to, by, today) {
      (chosen.size == count or any at in 0..chosen.size { chosen[at] == other })
        and every at in 0..chosen.size {
          ready_to_leave(free[other], by, today) <= ready_to_leave(free[chosen[at]], by, today)
            or any earlier in 0..at { chosen[earlier] == other }
        }
    }
  }
}

proof fn some_copy_reaches(
  free: [Supply],
  left: [Shortfall],
  needs: [Need],
  club: Int,
  today: Today,
) {
  require can_finish(free, needs, left, today)
  require left.size == needs.size and 0 <= club < needs.size
  claim if left[club].in_the_end > 0 {
    any item in 0..free.size {
      can_reach(free[item], needs[club].branch, needs[club].day, today)
    }
  }
}

// `item` goes to `club`, which turns `free` and `left` into `now_free` and `now_left`.
spec fn is_best_step(
  free: [Supply],
  left: [Shortfall],
  now_free: [Supply],
  now_left: [Shortfall],
  needs: [Need],
  club: Int,
  item: Int,
  today: Today,
) -> Bool {
  is_next(club, left, needs)
    and left[club].in_the_end > 0
    and 0 <= item < free.size
    and can_reach(free[item], needs[club].branch, needs[club].day, today)
    and (every other in 0..free.size {
      if can_reach(free[other], needs[club].branch, needs[club].day, today) {
        ready_to_leave(free[other], needs[club].day, today)
          <= ready_to_leave(free[item], needs[club].day, today)
      }
    })
    and now_free.size == free.size
    and now_free[item] == :out(needs[club].back)
    and (every other in 0..free.size { other == item or now_free[other] == free[other] })
    and now_left.size == left.size
    and every at in 0..left.size {
      now_left[at].in_the_end == left[at].in_the_end - Int(at == club)
    }
}

proof fn taking_is_safe(
  free: [Supply],
  left: [Shortfall],
  now_free: [Supply],
  now_left: [Shortfall],
  needs: [Need],
  club: Int,
  item: Int,
  today: Today,
) {
  require can_finish(free, needs, left, today)
  require is_best_step(free, left, now_free, now_left, needs, club, item, today)
  claim can_finish(now_free, needs, now_left, today)

  prove every arrangement: Arrangement {
    if finishes(arrangement.seats, free, needs, left, today) {
      can_finish(now_free, needs, now_left, today)
    }
  } by {
    trade_places(arrangement.seats, free, left, now_free, now_left, needs, club, item, today)
  }
}

spec fn traded(seat: Seat, a: Int, b: Int) -> Seat {
  Seat {
    need: seat.need,
    item: if seat.item == a { b } else if seat.item == b { a } else { seat.item },
  }
}

// Drops one of the club's seats, and swaps the copy that had it with `item` in all of the others.
proof fn trade_places(
  seats: [Seat],
  free: [Supply],
  left: [Shortfall],
  now_free: [Supply],
  now_left: [Shortfall],
  needs: [Need],
  club: Int,
  item: Int,
  today: Today,
) {
  require finishes(seats, free, needs, left, today)
  require is_best_step(free, left, now_free, now_left, needs, club, item, today)
  claim can_finish(now_free, needs, now_left, today)

  if seats.find_where(seat => seat.need == club) is some(filled) {
    other = seats[filled].item
    rest = seats.without(filled).map(seat => traded(seat, item, other))
    prove every at in 0..needs.size {
      rest.count(seat => seat.need == at) == seats.without(filled).count(seat => seat.need == at)
    }

    prove is_possible(rest, now_free, needs, today)
  }
}

// The other direction, which shows that `is_servable` doesn't ask too much.
proof fn full_plan_is_arrangement(
  bookings: [Booking],
  left: [Shortfall],
  supplies: [Supply],
  needs: [Need],
  today: Today,
) {
  require every booking in bookings { is_sound(booking, supplies, needs, today) }
  require one_at_a_time(bookings, needs, today) and left.size == needs.size
  require every at in 0..needs.size { is_uncovered(left[at], at, needs[at], bookings) }
  claim if every shortfall in left { shortfall.on_the_day == 0 and shortfall.in_the_end == 0 } {
    is_servable(supplies, needs, today) and are_on_the_day(bookings, needs)
  }

  if every shortfall in left { shortfall.on_the_day == 0 and shortfall.in_the_end == 0 } {
    seats = bookings.map(booking => Seat { item: booking.item, need: booking.need })
    prove is_possible(Arrangement { seats }.seats, supplies, needs, today)
  }
}

// No booking is behind a turn that has yet to be taken.
spec fn are_ahead_of_turns(bookings: [Booking], all: [Turn], taken: Int, needs: [Need]) -> Bool {
  every booking in bookings {
    every to_come in max(taken, 0)..all.size {
      is_no_later(booking.need, booking.by, all[to_come].need, all[to_come].by, needs)
    }
  }
}

spec fn are_booked_or_free(free: [Supply], supplies: [Supply], bookings: [Booking]) -> Bool {
  free.size == supplies.size and every item in 0..free.size {
    free[item] == supplies[item] or any booking in bookings { booking.item == item }
  }
}
