// Lemmas for the claims on a title's methods.
part of title

// The planner's arrangements are just the title's, if it's told the truth about each copy and club.
proof fn Title.planner_agrees(
  self,
  supplies: [Supply],
  needs: [Need],
  away: Away?,
  today: Today,
  vans: Vans,
) {
  require supplies.size == @items.size and needs.size == @reservations.size
  require every at, item in @items {
    if away is some(lent) and lent.item == at {
      supplies[at] is :out(day) and day == lent.due + today.policy.late_days
    } else {
      item.place.counts_as(supplies[at], today, vans)
    }
  }

  require every at, club in @reservations { club.asks_for(needs[at], today) }
  claim is_servable(supplies, needs, today) == @has_arrangement(vans, away, today)
}

// The clubs can still be served once a copy that's in hand stays where it is, goes to its next
// club, or is set aside for no longer than it can be spared.
proof fn Title.moving_is_safe(
  self,
  item: Size,
  branch: Str,
  place: Place,
  plan: Plan,
  today: Today,
  vans: Vans,
) {
  require item < @items.size and @items[item].place == :at_branch(branch, :undecided)
  require @can_serve_clubs(today) and plan == @plan(today)
  require match place {
    :at_branch(_, :reader(offer)) | :in_transit(_, _, :reader(offer)) =>
      @can_spare_if(vans, item, offer.last_due(today), today)
    :at_branch(here, _) => here == branch
    :in_transit(to, arrives, _) => plan.next_booking(item) is some(next)
      and @reservations.get(next.need) is some(club)
      and club.branch == to
      and to != branch
      and arrives == today.day + today.policy.transfer_days
    :on_loan(_) => false
  }

  claim @with_place(item, place).can_serve_clubs(today)

  // For a copy that's shipped to its next club, the plan's own bookings still work.
  if place is :in_transit(_, _, _) and place.offer() is none {
    seats = plan.bookings.map(booking => Seat { item: booking.item, need: booking.need })
    prove every at in 0..@reservations.size {
      seats.count(seat => seat.need == at) == @reservations[at].lacks(today)
    }
  }
}

proof fn Title.lending_agrees(self, item: Size, loan: Loan, today: Today, vans: Vans) {
  claim if item < @items.size and today.day <= loan.due and loan.reservation is none {
    @with_place(item, :on_loan(loan)).can_serve_clubs_if(vans, today)
      == @can_spare_if(vans, item, loan.due, today)
  }
}

// A copy that's at some branch today is at least as useful as one that may come back today.
proof fn Title.returning_is_best(self, item: Size, branch: Str, today: Today) {
  claim if item < @items.size and @can_spare(item, today.day - today.policy.late_days, today) {
    @with_place(item, :at_branch(branch, :undecided)).can_serve_clubs(today)
  }
}

// A copy that's no longer set aside is at least as useful to a club as it was.
proof fn Title.ending_offers_is_safe(self, freed: Title, away: Away?, today: Today, vans: Vans) {
  require freed.only_ends_offers(self) and freed.reservations == @reservations

  spec is_caught_up = @is_consistent() and every item in @items { item.place.is_current(today) }
  claim if is_caught_up and @has_arrangement(vans, away, today) {
    freed.has_arrangement(vans, away, today)
  }
}
