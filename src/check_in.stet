// Deciding what the desk does with a copy that it has in its hands.
part of title

// Records that the copy is at this branch, whether it was returned, has arrived or was taken from a
// shelf. Its new place is the desk's instruction.
pub fn Title.check_in(edit self, item: Size, branch: Str, today: Today) {
  spec stays = (old @items)[item].place is :at_branch(was_at, :reader(_)) and was_at == branch
  spec in_hand = (old self).with_in_hand(item, branch, today)
  spec vans_for_loan = (old @items)[item].place.vans_for_a_loan()
  spec loan_fits =
    in_hand.can_spare_if(vans_for_loan, item, today.day + today.policy.loan_days, today)

  // Once the copy is in hand, it only saves the decision, and the last day that this gives a
  // reader.
  claim if stays {
    self == old self
  } else {
    decided = in_hand.with_place(item, in_hand.best_place(item, branch, today, vans_for_loan))
    @only_records_last_day(decided, item)
  }

  claim stays or @items[item].place.is_instruction(branch, @reservations, today)

  // If any arrangement serves every club with this copy out on a full loan and late, it isn't held,
  // and it's set aside unless every waiting reader has another.
  claim if loan_fits { @items[item].place is not :at_branch(_, :club(_)) }
  claim if loan_fits and @items[item].place.offer() is none {
    every waiter in @waiting { in_hand.is_served(waiter.reader) }
  }

  // It's only set aside for a waiting reader who has no other copy. For a full loan, they pass
  // nobody over.
  claim if not stays and @items[item].place.offer() is some(offer) {
    (any waiter in @waiting { waiter.reader == offer.reader })
      and not in_hand.is_served(offer.reader)
      and (offer.due is not none or in_hand.all_ahead_are_served(offer.reader))
  }

  // An offer of a full loan lasts for the pickup days, and until its reader's last day,
  // unless the clubs can't spare it for that long.
  claim if not stays and @items[item].place.offer() is some(offer) and offer.due is none {
    in_hand.lasts_as_owed(item, @items[item].place, today, vans_for_loan)
  }

  // A short offer is only made if a full loan doesn't fit, and is for the longest one that does.
  claim if not stays and @items[item].place.offer()?.due is some(due) {
    not loan_fits
      and due < today.day + today.policy.loan_days
      and not in_hand.can_spare_if(vans_for_loan, item, due + 1, today)
      and in_hand.is_short_offer(@items[item].place, branch, today)
  }

  // If the copy could give a reader a loan that they accept, it's set aside, and not for anyone
  // behind them.
  claim every at, waiter in @waiting {
    if not stays and in_hand.could_lend_to(waiter, item, branch, today, vans_for_loan) {
      @items[item].place.offer() is some(offer) and in_hand.is_among_first(offer.reader, at)
    }
  }

  // If the clubs could be served with the copy here, they still can once it's where it was sent.
  claim if not stays and in_hand.can_serve_clubs(today) { @can_serve_clubs(today) }

  // If it isn't then meant for a club or a short loan, a full one fits. So does any offer that's
  // made.
  claim if not stays and in_hand.can_serve_clubs(today) {
    @items[item].place.is_for_a_club()
      or ((loan_fits or @items[item].place.is_for_a_short_loan())
        and @can_serve_clubs_if(vans_for_loan, today))
  }

  // Scanning a copy that's waiting for a reader doesn't give them more time.
  if @items[item].place is :at_branch(was_at, :reader(_)) and was_at == branch { return }

  // A new offer can't count on today's vans, but one that has been made isn't taken back for them.
  vans: Vans = if @items[item].place.offer() is none { :gone } else { :to_leave }
  self = @with_in_hand(item, branch, today)
  @items[item].place = @best_place(item, branch, today, vans)
  @record_last_day(item)
}

// Returns the title as it stands with the copy at this desk, and meant for nobody. If it wasn't
// expected here, a club may now need a reader's copy, which changes what this one is needed for.
fn Title.with_in_hand(take self, item: Size, branch: Str, today: Today) -> Title {
  spec turned_up = (old self).with_place(item, :at_branch(branch, :undecided))
  claim result.only_ends_offers(turned_up) and result == Title { ..old self, items: result.items }
  claim if turned_up.can_serve_clubs(today) { result == turned_up }

  @items[item].place = :at_branch(branch, :undecided)
  @take_back_offers(today)
  self
}

// Returns the new offer, if any, that checking in a copy from its shelf would make.
pub fn Title.offer_if_checked_in(self, item: Size, today: Today) -> Offer? {
  claim if @items[item].place is :at_branch(branch, purpose) and purpose is not :reader(_) {
    every at, waiter in @waiting {
      if @could_lend_to(waiter, item, branch, today, :gone) {
        result is some(offer) and @is_among_first(offer.reader, at)
      }
    }
  }

  :at_branch(branch, purpose) = @items[item].place else return none
  if purpose is :reader(_) { return none }
  place = @best_place(item, branch, today, :gone)
  place.offer()
}

// The copy stays at this branch, or leaves it today for a reader or a club. A club's copy goes to
// the club's branch, and a reader can collect theirs from when it's there. It's only costly to
// miss if they then have all of the pickup days.
spec fn Place.is_instruction(self, from: Str, clubs: [Reservation], today: Today) -> Bool {
  (to, ready, purpose) = match self {
    :at_branch(branch, purpose) if branch == from => (branch, today.day, purpose)
    :in_transit(to, arrives, purpose)
      if to != from and arrives == today.day + today.policy.transfer_days => (to, arrives, purpose)
    else => return false
  }

  match purpose {
    :anyone => to == from
    :reader(offer) => ready <= offer.collect_by
      and (not offer.is_costly_to_miss or ready + today.policy.pickup_days <= offer.collect_by)
    :club(id) => any club in clubs { club.id == id and club.branch == to }
    :undecided => false
  }
}

// The copy waits for as long as its reader is owed, or else a full loan from a day later wouldn't
// fit. Missing it can only cost their place if it does wait that long, at their own branch.
spec fn Title.lasts_as_owed(self, item: Int, place: Place, today: Today, vans: Vans) -> Bool {
  ready = if place is :in_transit(_, arrives, _) { arrives } else { today.day }
  place.offer() is some(offer) and any waiter in @waiting {
    owed = waiter.owed_until(ready, today)
    waiter.reader == offer.reader
      and offer.collect_by <= owed
      and (offer.collect_by == owed
        or not @can_spare_if(vans, item, offer.last_due(today) + 1, today))
      and offer.is_costly_to_miss == (offer.collect_by == owed and place.branch() == waiter.branch)
  }
}

spec fn Place.is_for_a_club(self) -> Bool {
  self is :at_branch(_, :club(_)) | :in_transit(_, _, :club(_))
}

spec fn Place.is_for_a_short_loan(self) -> Bool { @offer()?.due is not none }

spec fn Title.with_place(self, item: Size, place: Place) -> Title {
  require item < @items.size

  Title { ..self, items: @items.with_item_at(item, Item { barcode: @items[item].barcode, place }) }
}

fn Title.best_place(self, item: Size, branch: Str, today: Today, vans: Vans) -> Place {
  spec due = today.day + today.policy.loan_days
  spec back = today.day + today.policy.loan_days + today.policy.late_days
  spec loan_fits = no_club_loses(@plan(today), @plan_with(item, :out(back), today))
    and (not @is_last_day_to_ship(today)
      or no_club_loses(@plan(today), @plan_with(item, :out(back), today, vans)))

  // A copy is held only if a full loan and its margin don't fit, and then it's only offered for
  // less.
  claim if result is :at_branch(_, :club(_)) { not loan_fits }
  claim if not loan_fits { result.is_for_a_club() or result.is_for_a_short_loan() }
  claim if result.offer()?.due is some(short) {
    not loan_fits
      and short < due
      and not @can_spare_if(vans, item, short + 1, today)
      and @is_short_offer(result, branch, today)
  }

  claim every at, waiter in @waiting {
    if @could_lend_to(waiter, item, branch, today, vans) {
      result.offer() is some(offer) and @is_among_first(offer.reader, at)
    }
  }

  // If a loan fits and a reader has no copy, it goes to a reader, and nobody is passed over.
  claim if loan_fits and any waiter in @waiting { not @is_served(waiter.reader) } {
    result.offer() is not none
  }

  claim if result.offer() is some(offer) {
    not @is_served(offer.reader) and (offer.due is not none or @all_ahead_are_served(offer.reader))
  }

  claim if result.offer() is some(offer) and offer.due is none {
    @lasts_as_owed(item, result, today, vans)
  }

  claim if @can_spare_if(vans, item, due, today) { loan_fits }
  claim result.is_instruction(branch, @reservations, today)
  claim if result.offer() is some(offer) {
    any waiter in @waiting { waiter.reader == offer.reader }
  }

  claim if @items[item].place == :at_branch(branch, :undecided) and @can_serve_clubs(today) {
    @with_place(item, result).can_serve_clubs(today)
  } by {
    if result != @place_if_vans_are_gone(item, branch, @plan(today), today) {
      @moving_is_safe(item, branch, result, @plan(today), today, vans)
    }
  }

  claim if @items[item].place == :at_branch(branch, :undecided) and @can_serve_clubs(today) {
    result.is_for_a_club()
      or ((@can_spare_if(vans, item, due, today) or result.is_for_a_short_loan())
        and @with_place(item, result).can_serve_clubs_if(vans, today))
  }

  plan = @plan(today)
  booking = plan.next_booking(item)
  if not @can_stay_out(item, today.due_after(today.day), plan, today, vans) {
    if @place_for_short_loan(item, branch, plan, today, vans) is some(place) { return place }
    if @place_if_vans_are_gone(item, branch, plan, today) is some(place) { return place }
    needed = booking else panic("lending a copy that no club could use can't harm one")
    return @place_for_club(needed, branch, today)
  }

  if @next_in_line() is some(next) {
    return @place_for_reader(item, branch, @waiting[next], plan, today, vans)
  }

  // Another copy could stand in for this one, but some copy has to travel. If each of them stayed
  // where it is for that reason, none would arrive.
  if booking is some(next)
      and today.day > today.last_loan_day(next.by)
      and @reservations[next.need].branch != branch {
    return @place_for_club(next, branch, today)
  }

  :at_branch(branch, :anyone)
}

// Makes the best offer that leaves time for a full loan, given that one from today fits. If there's
// no time to ship the copy, the reader may come for it, which is better than passing them over.
fn Title.place_for_reader(
  self,
  item: Size,
  branch: Str,
  waiter: Waiter,
  plan: Plan,
  today: Today,
  vans: Vans,
) -> Place {
  arrives = today.arrival(today.day)
  is_shipped =
    waiter.branch != branch and @can_stay_out(item, today.due_after(arrives), plan, today, vans)
  (to, ready): (Str, Day) = if is_shipped { (waiter.branch, arrives) } else { (branch, today.day) }
  owed = waiter.uncut_offer_end(ready, today)
  (earliest, latest) = (today.due_after(ready), today.due_after(owed))
  collect_by = @latest_due(item, earliest, latest, plan, today, vans) - today.policy.loan_days
  place_for(:reader(waiter.offer(to, ready, collect_by, due: none, today)), branch, to, today)
}

fn Title.place_for_club(self, booking: Booking, branch: Str, today: Today) -> Place {
  club = @reservations[booking.need]
  place_for(:club(club.id), branch, club.branch, today)
}

fn place_for(take purpose: Purpose, from: Str, to: Str, today: Today) -> Place {
  if from == to {
    :at_branch(to, purpose)
  } else {
    :in_transit(to, today.arrival(today.day), purpose)
  }
}
