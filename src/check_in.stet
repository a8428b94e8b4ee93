// Deciding what the desk does with a copy that it has in its hands.
part of title

// Records that the copy is at this branch, whether it was returned, has arrived or was taken from a
// shelf. Its new place is the desk's instruction.
pub fn Title.check_in(edit self, item: Size, branch: Str, today: Today) {
  @items[item].place = :at_branch(branch, :undecided)
  @items[item].place = @best_place(item, branch, today)
}

fn Title.best_place(self, item: Size, branch: Str, today: Today) -> Place {
  plan = @plan(today)
  booking = plan.next_booking(item)
  if not @can_stay_out(item, today.due_after(today.day), plan, today) {
    needed = booking else panic("lending a copy that's in no club's plan can't harm one")
    return @place_for_club(needed, branch, today)
  }

  // Another copy could stand in for this one, but some copy has to travel. If each of them stayed
  // where it is for that reason, none would arrive.
  if booking is some(next)
      and today.day > today.last_loan_day(next.by)
      and @reservations[next.need].branch != branch {
    return @place_for_club(next, branch, today)
  }

  :at_branch(branch, :anyone)
}

fn Title.place_for_club(self, booking: Booking, branch: Str, today: Today) -> Place {
  club = @reservations[booking.need]
  place_for(:club(club.id), branch, club.branch, today)
}

fn place_for(take purpose: Purpose, from: Str, to: Str, today: Today) -> Place {
  if from == to {
    :at_branch(to, purpose)
  } else {
    :in_transit(to, today.arrival(today.day), purpose)
  }
}
