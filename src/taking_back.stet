// Taking readers' offers back for a club that has gone short.
part of title

// If a club has gone short since the offers were made, it gets their copies.
fn Title.take_back_offers(edit self, today: Today) {
  claim @only_ends_offers(old self) and self == Title { ..old self, items: @items }
  claim if (old self).can_serve_clubs(today) { self == old self }

  // A club that gets a reader's copy may keep it from a later one, which then needs another's.
  while @take_back_some(today) {}
}

// The readers who joined last give their copies up first. Returns whether any did.
fn Title.take_back_some(edit self, today: Today) -> Bool {
  claim @only_ends_offers(old self) and self == Title { ..old self, items: @items }

  // No reader loses a copy while every club can be served.
  claim if (old self).can_serve_clubs(today) { self == old self }

  if not @has_offers() { return false }
  plan = @plan(today)
  if plan.shortfalls.all(it => it.on_the_day == 0) { return false }

  // Trying each offer takes two plans, so first see whether all of them together would help.
  var freed = copy self, has_taken = false
  for edit item in freed.items { item.place.release() }
  if not freed.plan(today).is_harmed_by(plan) { return false }
  for at in reverse 0..@waiting.size {
    item = @item_offered_to(@waiting[at].reader) else continue
    if not @offer_harms_a_club(item, today) { continue }
    @items[item].place.release()
    has_taken = true
  }

  has_taken
}

fn Title.offer_harms_a_club(self, item: Size, today: Today) -> Bool {
  var released = copy @items[item].place
  released.release()
  @plan_with(item, released.supply(today), today).is_harmed_by(@plan(today))
}
