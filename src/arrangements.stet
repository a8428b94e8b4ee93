// What the claims mean by "the clubs can be served". It's defined on a title's own records, and
// doesn't mention the planner, so it's what the planner is judged against. None of this runs.
part of title

// Whether there's any way at all to give each club every copy that it lacks, on its day.
spec fn Title.can_serve_clubs(self, today: Today) -> Bool { @can_serve_clubs_if(:to_leave, today) }

// Whether there's still a way if this copy is lent until `due`, and comes back as late as it may.
spec fn Title.can_spare(self, item: Int, due: Int, today: Today) -> Bool {
  @can_spare_if(:to_leave, item, due, today)
}

// The same two questions, if some of today's vans may have left.
spec fn Title.can_serve_clubs_if(self, vans: Vans, today: Today) -> Bool {
  @has_arrangement(vans, none, today)
}

spec fn Title.can_spare_if(self, vans: Vans, item: Int, due: Int, today: Today) -> Bool {
  @has_arrangement(vans, Away { item, due }, today)
}

// A copy that a question supposes to be lent until `due`, wherever it really is.
spec data Away { item: Int, due: Int }

// With nothing `away`, every copy is where the title has it.
spec fn Title.has_arrangement(self, vans: Vans, away: Away?, today: Today) -> Bool {
  opaque
  any arrangement: Arrangement { @is_served_by(arrangement.seats, away, today, vans) }
}

spec fn Title.is_served_by(self, seats: [Seat], away: Away?, today: Today, vans: Vans) -> Bool {
  all_arrive = every seat in seats { @is_in_time(seat, away, today, vans) }
  one_club_at_a_time = every i in 0..seats.size {
    every j in 0..seats.size {
      if i != j and seats[i].item == seats[j].item {
        @reservations.get(seats[i].need) is some(a)
          and @reservations.get(seats[j].need) is some(b)
          and (a.is_over_before(b, today) or b.is_over_before(a, today))
      }
    }
  }

  all_arrive and one_club_at_a_time and every at in 0..@reservations.size {
    seats.count(seat => seat.need == at) == @reservations[at].lacks(today)
  }
}

spec fn Title.is_in_time(self, seat: Seat, away: Away?, today: Today, vans: Vans) -> Bool {
  @items.get(seat.item) is some(item) and @reservations.get(seat.need) is some(club) and {
    day = max(club.first_day, today.day)
    if away is some(lent) and lent.item == seat.item {
      lent.due + margin(today) <= day
    } else {
      item.place.can_be_at(club.branch, day, today, vans)
    }
  }
}

spec fn margin(today: Today) -> Int { today.policy.late_days + today.policy.transfer_days }

// A club that doesn't come frees its copies only on the day after its last day to collect.
spec fn club_late_days(today: Today) -> Int { max(today.policy.late_days, 1) }

spec fn Loan.latest_return(self, today: Today) -> Int {
  @due + if @reservation is none { today.policy.late_days } else { club_late_days(today) }
}

// When the loan is due if its reader comes on the last day that they may.
spec fn Offer.last_due(self, today: Today) -> Int {
  if @due is some(due) { due } else { @collect_by + today.policy.loan_days }
}

// Whether the copy will be there in time, even if its reader takes every day that they're allowed.
spec fn Place.can_be_at(self, to: Str, by: Int, today: Today, vans: Vans) -> Bool {
  match self {
    :on_loan(loan) => today.day <= loan.latest_return(today) <= by - today.policy.transfer_days
    :at_branch(_, :reader(offer)) | :in_transit(_, _, :reader(offer)) =>
      offer.last_due(today) + margin(today) <= by
    :at_branch(branch, _) =>
      branch == to or first_van(branch, today, vans) + today.policy.transfer_days <= by
    :in_transit(branch, arrives, _) =>
      today.day <= arrives <= by and (branch == to or arrives + today.policy.transfer_days <= by)
  }
}

// The first day on which a copy on this branch's shelves can be shipped.
spec fn first_van(branch: Str, today: Today, vans: Vans) -> Int {
  match vans {
    :to_leave => today.day
    :gone => today.day + 1
    :gone_except(last) => if branch == last { today.day } else { today.day + 1 }
  }
}

// A full loan has to fit without today's vans, unless the copy was promised to a reader earlier.
spec fn Place.vans_for_a_loan(self) -> Vans {
  if @offer() is none { :gone } else { :to_leave }
}

spec fn Reservation.is_over_before(self, next: Reservation, today: Today) -> Bool {
  @last_day + club_late_days(today) + today.policy.transfer_days <= max(next.first_day, today.day)
}

// How many copies the club may yet collect.
spec fn Reservation.lacks(self, today: Today) -> Int {
  if today.day <= @last_chance(today) { @copies - @collected } else { 0 }
}

// The last day on which the club may collect.
spec fn Reservation.last_chance(self, today: Today) -> Int {
  min(@first_day + (@pickup_days else today.policy.pickup_days), @last_day)
}
