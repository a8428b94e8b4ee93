// Giving a reader more time to collect the copy that's waiting for them.
part of title

pub type ExtraDays = Int where 1 <= it <= 14

pub fn Title.extend(edit self, item: Size, days: ExtraDays, today: Today) {
  :at_branch(branch, :reader(offer)) = @items[item].place else fail Refusal.not_set_aside
  collect_by = offer.collect_by + days
  if not offer.leaves_min_days(collect_by) { fail Refusal.too_few_days }

  // Today's vans make no difference. Any club that this copy could still have reached can also be
  // reached by a copy that leaves a shelf tomorrow.
  due = offer.due_after(collect_by, today)
  if not @can_stay_out(item, due, @plan(today), today, :to_leave) {
    fail Refusal.club_would_be_short
  }

  at = @find_waiter(offer.reader) else panic("a copy is only set aside for a waiting reader")
  @waiting[at].given_until = max(collect_by, @waiting[at].given_until else collect_by)
  @items[item].place = :at_branch(branch, :reader(Offer { ..offer, collect_by }))
}

// Returns whether a loan from `start` is known to be as long as the reader had asked for. Everyone
// accepts a full one.
fn Offer.leaves_min_days(self, start: Day) -> Bool {
  due = @due else return true
  @min_days is some(days) and start + days <= due
}
