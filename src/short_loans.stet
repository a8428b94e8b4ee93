// Loans that are shorter than a full one, for a copy that would otherwise wait idle for its club.
part of title

// Given that a full loan doesn't fit, offers the longest one that does to the first reader whom it
// suits at their own branch. Returns none if it suits nobody.
fn Title.place_for_short_loan(
  self,
  item: Size,
  branch: Str,
  plan: Plan,
  today: Today,
  vans: Vans,
) -> Place? {
  fewest = try @waiting.filter_map(waiter => waiter.min_days).min()
  due = try @short_due(item, fewest, plan, today, vans)
  for waiter in @waiting {
    min_days = waiter.min_days else continue
    ready = if waiter.branch == branch { today.day } else { today.arrival(today.day) }
    collect_by = min(today.collect_by(ready), due - min_days)
    if collect_by < ready or @item_offered_to(waiter.reader) is not none { continue }
    is_full = collect_by == today.collect_by(ready)
    offer = Offer { reader: waiter.reader, collect_by, is_full, due }
    return place_for(:reader(offer), branch, waiter.branch, today)
  }

  none
}

// Given that a full loan doesn't fit, returns the latest due date that does, or none if there isn't
// one that's at least `min_days` from today.
fn Title.short_due(
  self,
  item: Size,
  min_days: SomeDays,
  plan: Plan,
  today: Today,
  vans: Vans,
) -> Day? {
  (earliest, latest) = (today.day + min_days, today.due_after(today.day) - 1)
  if earliest > latest or not @can_stay_out(item, earliest, plan, today, vans) { return none }
  @latest_due(item, earliest, latest, plan, today, vans)
}
