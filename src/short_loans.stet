// Loans that are shorter than a full one, for a copy that would otherwise wait idle for its club.
part of title

// Given that a full loan doesn't fit, offers the longest one that does to the first reader whom it
// suits at their own branch. Returns none if it suits nobody.
fn Title.place_for_short_loan(
  self,
  item: Size,
  branch: Str,
  plan: Plan,
  today: Today,
  vans: Vans,
) -> Place? {
  proved require are_counts(plan)
  proved require not @can_spare_if(vans, item, today.day + today.policy.loan_days, today)
  claim if result is some(place) {
    place.is_instruction(branch, @reservations, today)
      and @is_short_offer(place, branch, today)
      and place.offer()?.due is some(due)
      and due < today.day + today.policy.loan_days
      and not @can_spare_if(vans, item, due + 1, today)
      and (not @is_whole(plan) or @can_spare_if(vans, item, due, today))
  }

  claim every at, waiter in @waiting {
    if @could_lend_to(waiter, item, branch, today, vans) {
      result is some(place) and place.offer() is some(offer) and @is_among_first(offer.reader, at)
    }
  }

  fewest = try @waiting.filter_map(waiter => waiter.min_days).min()
  due = try @short_due(item, fewest, plan, today, vans)
  for waiter in @waiting {
    min_days = waiter.min_days else continue
    ready = if waiter.branch == branch { today.day } else { today.arrival(today.day) }
    collect_by = min(waiter.uncut_offer_end(ready, today), due - min_days)
    if collect_by < ready or @item_offered_to(waiter.reader) is not none { continue }
    offer = waiter.offer(waiter.branch, ready, collect_by, due, today)
    return place_for(:reader(offer), branch, waiter.branch, today)
  }

  none
}

// The day on which a copy that's at `from` today can be at the reader's own branch.
spec fn Waiter.reached_on(self, from: Str, today: Today) -> Int {
  if @branch == from { today.day } else { today.day + today.policy.transfer_days }
}

// Whether the reader has no copy set aside, and the clubs can spare this one for a loan that they
// accept: a full one from today, or their `min_days` from when it can be at their own branch.
spec fn Title.could_lend_to(
  self,
  waiter: Waiter,
  item: Int,
  from: Str,
  today: Today,
  vans: Vans,
) -> Bool {
  not @is_served(waiter.reader)
    and (@can_spare_if(vans, item, today.day + today.policy.loan_days, today)
      or (waiter.min_days is some(days)
        and @can_spare_if(vans, item, waiter.reached_on(from, today) + days, today)))
}

// Whether the reader is at this position on the list, or ahead of it.
spec fn Title.is_among_first(self, reader: Str, last: Int) -> Bool {
  any at in 0..@waiting.size { at <= last and @waiting[at].reader == reader }
}

// The copy is for a reader who has no other, at their own branch, and its `due` leaves them their
// `min_days` on any day that they may collect it. They have as many of the days that they're
// owed as that allows.
spec fn Title.is_short_offer(self, place: Place, from: Str, today: Today) -> Bool {
  place.offer() is some(offer)
    and offer.due is some(due)
    and not @is_served(offer.reader)
    and any waiter in @waiting {
      ready = waiter.reached_on(from, today)
      waiter.reader == offer.reader
        and waiter.branch == place.branch()
        and waiter.min_days is some(days)
        and offer.min_days == days
        and offer.collect_by == min(waiter.owed_until(ready, today), due - days)
        and offer.is_costly_to_miss == (offer.collect_by >= ready + today.policy.pickup_days)
    }
}

// The desk's loan of a copy that isn't set aside gives the reader their `min_days`, and is as long
// as fits. The copy couldn't have given anyone ahead of them a loan that they accept. `freed` is
// the title without the reader's place and offer.
spec fn Title.is_short_loan(
  self,
  item: Size,
  reader: Str,
  min_days: SomeDays?,
  due: Int,
  freed: Title,
  today: Today,
) -> Bool {
  @items.get(item)?.place is some(:at_branch(branch, purpose))
    and purpose is not :reader(_)
    and min_days is some(days)
    and today.day + days <= due < today.day + today.policy.loan_days
    and not freed.can_spare_if(:gone, item, due + 1, today)
    and every at, waiter in @waiting {
      @is_among_first(reader, at) or not @could_lend_to(waiter, item, branch, today, :gone)
    }
}
