// Decides which copies of one title serve which clubs. A plan is never saved. It's worked out from
// where the copies are, so trying a loan is just planning again with that copy out.
part planner_proofs

import ./calendar { Day, Today }

// Where a copy can be counted on to be, and from which day.
pub type Supply =
  | at(branch: Str, day: Day)
  | left_behind(branch: Str)  // It's there today, but can only leave from tomorrow.
  | out(day: Day)  // It may come back at any branch, so it needs a transfer wherever it goes next.
  | missing

// The copies that a club has yet to collect.
pub data Need {
  branch: Str,
  wanted: Size,
  first_day: Day,   // This says which club comes first, even once it has passed.
  day: Day,         // They should be at the branch on this day,
  collect_by: Day,  // and are no use after this one.
  back: Day,        // They can be counted on to be free again by this day.
} where wanted == 0 or day <= collect_by < back

// A copy, by its position in the supplies, is to be at a need's branch by a day.
pub data Booking { item: Size, need: Size, by: Day }

// How many copies a club lacks on its day, and how many it lacks even with those that come late.
pub data Shortfall { on_the_day: Int, in_the_end: Int }

pub fn Shortfall.exceeds(self, other: Shortfall) -> Bool {
  @on_the_day > other.on_the_day or @in_the_end > other.in_the_end
}

pub type Plan {
  pub readonly bookings: List<Booking>,      // The earliest is first.
  pub readonly shortfalls: List<Shortfall>,  // There's one for each need.
}

// Serves the clubs in the order of their first days, and on a tie in the order of `needs`.
//
// This covers every club whenever any arrangement could. A copy that reaches one club in time even
// with a transfer reaches every later club too, so it doesn't matter which of those is taken. The
// others only reach it because they're at its branch, and of those the last to be ready is the
// least use to anyone else. So those go first, and the rest of the order is a preference.
pub fn plan(supplies: [Supply], needs: [Need], today: Today) -> Plan {
  // A copy is only promised for a day by which it can be at the club's branch.
  claim every booking in result.bookings { is_sound(booking, supplies, needs, today) }

  // A copy serves one reservation at a time. It's back, and transferred, before the next has it.
  claim one_at_a_time(result.bookings, needs, today)

  // A club's shortfall is exactly what its bookings leave uncovered.
  claim result.shortfalls.size == needs.size
  claim every at in 0..needs.size {
    is_uncovered(result.shortfalls[at], at, needs[at], result.bookings)
  }

  claim are_counts(result)

  // A club is short only if no arrangement at all could serve every club.
  claim none_short(result) == is_servable(supplies, needs, today)

  // If no club is short, no copy comes late.
  claim if none_short(result) { are_on_the_day(result.bookings, needs) }

  // A club only goes without a copy that could reach it for the sake of one that's ahead of it.
  claim every at in 0..needs.size {
    result.shortfalls[at].on_the_day == 0
      or none_goes_behind(at, result.bookings, supplies, needs, today)
  }

  var free = copy supplies, bookings = List<Booking>()
  var shortfalls = needs.map(need => Shortfall { on_the_day: need.wanted, in_the_end: need.wanted })
  order = latest_first(supplies, today)
  all_turns = turns(supplies, needs, today)
  spec is_feasible = is_servable(supplies, needs, today)
  for taken, turn in all_turns {
    // If the clubs could be served at the start, what they still lack can be.
    invariant if is_feasible { can_finish(free, needs, shortfalls, today) }
    invariant if is_feasible { is_on_schedule(shortfalls, needs, all_turns, taken) }
    invariant one_at_a_time(bookings, needs, today)
    invariant every at in 0..needs.size { is_uncovered(shortfalls[at], at, needs[at], bookings) }
    invariant every booking in bookings { is_sound(booking, supplies, needs, today) }
    invariant are_ahead_of_turns(bookings, all_turns, taken, needs)
    invariant are_booked_or_free(free, supplies, bookings)
    invariant every at in 0..needs.size {
      shortfalls[at].on_the_day == 0
        or none_goes_behind(at, bookings, supplies, needs, today)
        or any to_come in taken..all_turns.size {
          all_turns[to_come].need == at and all_turns[to_come].by == needs[at].day
        }
    }

    need = needs[turn.need]
    chosen = choose(free, order, need.branch, turn.by, shortfalls[turn.need].in_the_end, today)
    spec (free_before, short_before, booked_before) = (free, shortfalls, bookings)
    prove if turn.by == need.day {
      every booking in bookings { booking.need != turn.need or booking.by == need.day }
    }

    prove if turn.by == need.day {
      shortfalls[turn.need].on_the_day == shortfalls[turn.need].in_the_end
    }

    // If the clubs can be served, each takes its copies on its own day, and none is ahead of it.
    prove if is_feasible and shortfalls[turn.need].in_the_end > 0 {
      turn.by == need.day and is_next(turn.need, shortfalls, needs)
    }

    for done, item in chosen {
      invariant if is_feasible { is_on_schedule(shortfalls, needs, all_turns, taken) }
      invariant shortfalls[turn.need].in_the_end == short_before[turn.need].in_the_end - done
      invariant are_ahead_of_turns(bookings, all_turns, taken, needs)
      invariant are_booked_or_free(free, supplies, bookings)
      invariant every booking in booked_before { bookings.has(booking) }
      invariant every at in 0..needs.size {
        shortfalls[at].on_the_day <= short_before[at].on_the_day
      }

      invariant if turn.by == need.day {
        shortfalls[turn.need].on_the_day == shortfalls[turn.need].in_the_end
      }

      invariant every other in 0..free.size {
        if chosen[..done].has(other) {
          free[other] == :out(need.back)
        } else {
          free[other] == free_before[other]
        }
      }

      invariant is_tracked(free, supplies, needs, bookings, today) and shortfalls.size == needs.size
      invariant every at in done..chosen.size {
        can_reach(free[chosen[at]], need.branch, turn.by, today)
      }

      spec (was_free, was_short) = (free, shortfalls)
      prove every other in 0..free.size {
        if can_reach(free[other], need.branch, turn.by, today) {
          ready_to_leave(free[other], turn.by, today) <= ready_to_leave(free[item], turn.by, today)
        }
      }

      free[item] = :out(need.back)
      bookings.push(Booking { item, need: turn.need, by: turn.by })
      shortfalls[turn.need].in_the_end -= 1
      if turn.by == need.day { shortfalls[turn.need].on_the_day -= 1 }
      prove if is_feasible { can_finish(free, needs, shortfalls, today) } by {
        taking_is_safe(was_free, was_short, free, shortfalls, needs, turn.need, item, today)
      }
    }

    prove if turn.by == need.day and shortfalls[turn.need].on_the_day != 0 {
      none_goes_behind(turn.need, bookings, supplies, needs, today)
    }

    prove if is_feasible { shortfalls[turn.need].in_the_end == 0 } by {
      some_copy_reaches(free, shortfalls, needs, turn.need, today)
    }
  }

  proof full_plan_is_arrangement(bookings, shortfalls, supplies, needs, today)
  Plan { bookings, shortfalls }
}

spec fn can_reach(supply: Supply, to: Str, by: Int, today: Today) -> Bool {
  match supply {
    :at(branch, day) => day + (if branch == to { 0 } else { today.policy.transfer_days }) <= by
    :left_behind(branch) =>
      today.day + (if branch == to { 0 } else { 1 + today.policy.transfer_days }) <= by
    :out(day) => day + today.policy.transfer_days <= by
    :missing => false
  }
}

// A way of giving copies to clubs, in no particular order. Its seats hold positions in the supplies
// and the needs.
pub spec data Arrangement { seats: List<Seat> }
pub spec data Seat { item: Int, need: Int }

// Whether there's any way to give each club all that it wants on its day.
pub spec fn is_servable(supplies: [Supply], needs: [Need], today: Today) -> Bool {
  any arrangement: Arrangement { serves(arrangement.seats, supplies, needs, today) }
}

pub spec fn serves(seats: [Seat], supplies: [Supply], needs: [Need], today: Today) -> Bool {
  is_possible(seats, supplies, needs, today)
    and every at in 0..needs.size { seats.count(seat => seat.need == at) == needs[at].wanted }
}

// Each copy can reach its clubs, and is back from one, and transferred, before another has it.
spec fn is_possible(seats: [Seat], supplies: [Supply], needs: [Need], today: Today) -> Bool {
  (every seat in seats {
    supplies.get(seat.item) is some(supply)
      and needs.get(seat.need) is some(need)
      and can_reach(supply, need.branch, need.day, today)
  })
    and every i in 0..seats.size {
      every j in 0..seats.size {
        if i != j and seats[i].item == seats[j].item {
          needs.get(seats[i].need) is some(a)
            and needs.get(seats[j].need) is some(b)
            and (a.back + today.policy.transfer_days <= b.day
              or b.back + today.policy.transfer_days <= a.day)
        }
      }
    }
}

spec fn are_on_the_day(bookings: [Booking], needs: [Need]) -> Bool {
  every booking in bookings { needs.get(booking.need)?.day == booking.by }
}

pub spec fn are_counts(plan: Plan) -> Bool {
  every shortfall in plan.shortfalls { 0 <= shortfall.in_the_end <= shortfall.on_the_day }
}

pub spec fn none_short(plan: Plan) -> Bool {
  every shortfall in plan.shortfalls { shortfall.on_the_day == 0 and shortfall.in_the_end == 0 }
}

spec fn is_sound(booking: Booking, supplies: [Supply], needs: [Need], today: Today) -> Bool {
  booking.item < supplies.size
    and booking.need < needs.size
    and needs[booking.need].day <= booking.by <= needs[booking.need].collect_by
    and can_reach(supplies[booking.item], needs[booking.need].branch, booking.by, today)
}

spec fn one_at_a_time(bookings: [Booking], needs: [Need], today: Today) -> Bool {
  every later in 0..bookings.size {
    every earlier in 0..later {
      if bookings[earlier].item == bookings[later].item {
        needs.get(bookings[earlier].need) is some(need)
          and need.back + today.policy.transfer_days <= bookings[later].by
      }
    }
  }
}

// Whether one club's turn for the day `by` is no later than another's. On the same day, a club that
// would be on time comes before one that would be late.
spec fn is_no_later(one: Int, by: Int, other: Int, other_by: Int, needs: [Need]) -> Bool {
  needs.get(one) is some(a) and needs.get(other) is some(b) and {
    if by != other_by {
      by < other_by
    } else if (by == a.day) != (by == b.day) {
      by == a.day
    } else {
      a.first_day < b.first_day or (a.first_day == b.first_day and one <= other)
    }
  }
}

// Each copy that could reach the club on its day is booked for it, or for one that's ahead of it.
spec fn none_goes_behind(
  club: Int,
  bookings: [Booking],
  supplies: [Supply],
  needs: [Need],
  today: Today,
) -> Bool {
  needs.get(club) is some(need) and every item in 0..supplies.size {
    if can_reach(supplies[item], need.branch, need.day, today) {
      any booking in bookings {
        booking.item == item and is_no_later(booking.need, booking.by, club, need.day, needs)
      }
    }
  }
}

spec fn is_uncovered(shortfall: Shortfall, at: Int, need: Need, bookings: [Booking]) -> Bool {
  shortfall.in_the_end >= 0
    and shortfall.in_the_end == need.wanted - bookings.count(it => it.need == at)
    and shortfall.on_the_day
      == need.wanted - bookings.count(it => it.need == at and it.by == need.day)
}

// A copy is either as it was, or is out until all of its clubs have returned it.
spec fn is_tracked(
  free: [Supply],
  supplies: [Supply],
  needs: [Need],
  bookings: [Booking],
  today: Today,
) -> Bool {
  free.size == supplies.size
    and every item in 0..free.size {
      free[item] == supplies[item]
        or (free[item] is :out(back) and leaves(supplies[item], today) is some(day) and day <= back)
    }
    and every booking in bookings {
      free.get(booking.item) is some(:out(back))
        and needs.get(booking.need) is some(need)
        and need.back <= back
    }
}

spec fn are_distinct(items: [Size]) -> Bool {
  every item: Size { items.count(it => it == item) <= 1 }
}

// Returns up to `count` copies that can be at a branch by a day. Those that are there already come
// first, and one in the library's hands is surer than one that has yet to be returned. One on a
// shelf is taken before one that's on its way elsewhere, which would have to travel twice.
fn choose(
  free: [Supply],
  order: [Size],
  to: Str,
  by: Day,
  count: Size,
  today: Today,
) -> List<Size> {
  claim result.size <= count
  claim every item in result { item < free.size and can_reach(free[item], to, by, today) }
  claim if are_distinct(order) { are_distinct(result) }
  claim if is_latest_first(order, free, today) {
    takes_least_useful(result, count, free, to, by, today)
  }

  var there = List<Size>(), shelved = List<Size>(), moving = List<Size>(), borrowed = List<Size>()
  last_to_ship = by - today.policy.transfer_days
  for done, item in order {
    invariant every found in there + shelved + moving + borrowed {
      found < free.size and can_reach(free[found], to, by, today)
    }

    invariant every other: Size {
      (there + shelved + moving + borrowed).count(it => it == other)
        <= order[..done].count(it => it == other)
    }

    invariant there.size <= count
    invariant every found in shelved + moving + borrowed {
      ready_to_leave(free[found], by, today) == last_to_ship
    }

    invariant every found in there { is_at_a_branch(free[found]) and order[..done].has(found) }
    invariant if is_latest_first(order, free, today) {
      every later in 0..there.size {
        every earlier in 0..later {
          ready_to_leave(free[there[later]], by, today)
            <= ready_to_leave(free[there[earlier]], by, today)
        }
      }
    }

    invariant if is_latest_first(order, free, today) {
      every found in there {
        every rest in done..order.size {
          if is_at_a_branch(free[order[rest]]) {
            ready_to_leave(free[order[rest]], by, today) <= ready_to_leave(free[found], by, today)
          }
        }
      }
    }

    invariant every seen in order[..done] {
      if seen < free.size and can_reach(free[seen], to, by, today) {
        there.has(seen) or shelved.has(seen) or moving.has(seen) or borrowed.has(seen)
      }
    }

    if there.size == count { break }
    match free[item] {
      :out(day) => if day <= last_to_ship { borrowed.push(item) }
      :at(branch, day) if day <= by and branch == to => there.push(item)
      :at(_, day) if day <= last_to_ship => if day <= today.day {
        shelved.push(item)
      } else {
        moving.push(item)
      }
      :left_behind(branch) if today.day <= by and branch == to => there.push(item)
      :left_behind(_) if today.day < last_to_ship => shelved.push(item)
      else => {}
    }
  }

  var chosen = there + shelved + moving + borrowed
  chosen.truncate(count)
  chosen
}

fn latest_first(supplies: [Supply], today: Today) -> List<Size> {
  claim are_distinct(result) and is_latest_first(result, supplies, today)

  var order = List.filled_by(supplies.size, item => Size(item))
  tomorrow = today.day + 1
  order.sort_by_int(item => match supplies[item] {
    :at(_, day) | :out(day) => -1 - day  // Unlike -day, this can't overflow.
    :left_behind(_) => -1 - tomorrow
    :missing => 0
  })

  order
}

data Turn { need: Size, by: Day }

// Each club has a turn to take copies for its day. If that's too soon for a transfer, it has a
// second one, for copies that would come late but can still be collected.
fn turns(supplies: [Supply], needs: [Need], today: Today) -> List<Turn> {
  claim every turn in result {
    needs.get(turn.need) is some(need)
      and (need.wanted == 0 or need.day <= turn.by <= need.collect_by)
  }

  claim every at in 0..needs.size { result.has(Turn { need: at, by: needs[at].day }) }
  claim every later in 0..result.size {
    every earlier in 0..later {
      is_no_later(
        result[earlier].need,
        result[earlier].by,
        result[later].need,
        result[later].by,
        needs,
      )
    }
  }

  var all = List<Turn>()
  for at, need in needs { all.push(Turn { need: at, by: need.day }) }
  shipped = today.day + Int(supplies.any(supply => supply is :left_behind(_)))
  for at, need in needs {
    by = min(today.arrival(shipped), need.collect_by)
    if need.day < by { all.push(Turn { need: at, by }) }
  }

  all.sort_by(turn => {
    is_late = turn.by != needs[turn.need].day
    (turn.by, is_late, needs[turn.need].first_day, turn.need)
  })

  all
}

pub spec fn no_club_loses(before: Plan, after: Plan) -> Bool {
  before.shortfalls.size <= after.shortfalls.size and every at in 0..before.shortfalls.size {
    after.shortfalls[at].on_the_day <= before.shortfalls[at].on_the_day
      and after.shortfalls[at].in_the_end <= before.shortfalls[at].in_the_end
  }
}

// Returns whether `other` leaves any club shorter than this plan does. It has to be for the same
// clubs, though it may have more after them.
pub fn Plan.is_harmed_by(self, other: Plan) -> Bool {
  require @shortfalls.size <= other.shortfalls.size
  claim result != no_club_loses(self, other)

  for at, was in @shortfalls {
    if other.shortfalls[at].exceeds(was) { return true }
  }

  false
}

// Returns the next club that the copy serves.
pub fn Plan.next_booking(self, item: Size) -> Booking? {
  @bookings.first_where(booking => booking.item == item)
}
