// What the passing of time ends, and what a missed offer costs its reader.
part of title

// Applies what the passing of time has changed. Call it before deciding or showing anything.
pub fn Title.catch_up(edit self, today: Today) {
  spec was = old self

  // No copy moves, and no loan changes. Only offers end.
  claim @only_ends_offers(was)

  // No club is dropped until its last day is over, and no reader's entry changes unless they missed
  // a costly offer at their own branch. Nobody is added.
  claim @reservations == was.reservations.filter(club => today.day <= club.last_day)
  claim @only_loses_absent(was, today)

  // Nobody loses their place before their last day is over, or the one on their offer.
  claim if was.is_consistent() {
    every before in was.waiting {
      has_an_offer = any item in was.items {
        item.place.offer() is some(offer)
          and offer.reader == before.reader
          and today.day <= offer.collect_by
      }

      if before.last_day_is_at_least(today.day) or has_an_offer {
        any waiter in @waiting {
          waiter.reader == before.reader and waiter.ticket == before.ticket
        }
      }
    }
  }

  // No offer is left that has run out.
  claim every item in @items { item.place.is_current(today) }

  // An offer that a club needed on any day stays ended, whether or not anything was saved that day.
  var day = @caught_up_to else @first_offer_to_end(today)
  while day < today.day and @has_offers() {
    @end_offers(Today { ..today, day })
    day += 1
  }

  @end_offers(today)
  @reservations.retain(reservation => reservation.last_day >= today.day)
  @caught_up_to = today.day
}

// Where to begin catching up a title that has no record of when it last was.
fn Title.first_offer_to_end(self, today: Today) -> Day {
  @items.filter_map(item => item.place.offer()?.collect_by).min() else today.day
}

// Ends the offers that have run out by this day, and those whose copies a club needs on it.
fn Title.end_offers(edit self, today: Today) {
  spec was = old self
  claim @only_ends_offers(was) and @reservations == was.reservations
  claim if was.is_consistent() { @is_consistent() and @keeps_line_of(was) }
  claim @only_loses_absent(was, today)
  claim every item in @items { item.place.is_current(today) }

  for item in 0..@items.size {
    invariant if was.is_consistent() { @is_consistent() and @keeps_line_of(was) }

    @end_stale_offer(item, today)
  }

  @take_back_offers(today)
}

// Ends an offer whose copy wasn't collected, or hasn't arrived. If it was costly to miss, and at
// the reader's own branch, they lose their place, or for a short loan their `min_days`.
fn Title.end_stale_offer(edit self, item: Size, today: Today) {
  spec was = old self
  claim @only_ends_offers(was) and @reservations == was.reservations
  claim if was.is_consistent() { @is_consistent() and @keeps_line_of(was) }
  claim @only_loses_absent(was, today)
  claim @items[item].place.is_current(today)

  match @items[item].place {
    :in_transit(_, arrives, :reader(_)) if today.day > arrives => @items[item].place.release()
    :at_branch(branch, :reader(offer)) if today.day > offer.collect_by => {
      here = @waiting.find_where(it => it.reader == offer.reader and it.branch == branch)
      if offer.is_costly_to_miss and here is some(at) {
        if offer.due is none { @leave(offer.reader) } else { @waiting[at].min_days = none }
      }

      @items[item].place.release()
    }
    else => {}
  }
}

// If the copy is set aside, it's neither late to arrive nor past its time to be collected.
spec fn Place.is_current(self, today: Today) -> Bool {
  match self {
    :at_branch(_, :reader(offer)) => today.day <= offer.collect_by
    :in_transit(_, arrives, :reader(_)) => today.day <= arrives
    else => true
  }
}

// The list is as it was, except for those who missed a costly offer at their own branch. They may
// have lost their place, or only their `min_days` if it was for a short loan.
spec fn Title.only_loses_absent(self, was: Title, today: Today) -> Bool {
  (every before in was.waiting {
    was.has_missed_costly_offer(before.reader, false, today)
      or any waiter in @waiting { was.may_become(before, waiter, today) }
  })
    and every waiter in @waiting {
      any before in was.waiting { was.may_become(before, waiter, today) }
    }
}

spec fn Title.may_become(self, before: Waiter, waiter: Waiter, today: Today) -> Bool {
  waiter == before
    or (waiter == Waiter { ..before, min_days: none }
      and @has_missed_costly_offer(before.reader, true, today))
}

spec fn Title.has_missed_costly_offer(self, reader: Str, is_short: Bool, today: Today) -> Bool {
  any item in @items {
    item.place is :at_branch(branch, :reader(offer))
      and offer.reader == reader
      and offer.is_costly_to_miss
      and (offer.due is not none) == is_short
      and offer.collect_by < today.day
      and any waiter in @waiting { waiter.reader == reader and waiter.branch == branch }
  }
}
