// Giving a reader more time to collect the copy that's waiting for them.
part of title

pub type ExtraDays = Int where 1 <= it <= 14

pub fn Title.extend(edit self, item: Size, days: ExtraDays, today: Today) {
  spec was = old self
  spec place = was.items[item].place

  // Only that offer's date moves, and its reader's last day. A refusal changes nothing.
  claim if succeeds {
    place is :at_branch(branch, :reader(offer)) and {
      later = Offer { ..offer, collect_by: offer.collect_by + days }
      @only_records_last_day(was.with_place(item, :at_branch(branch, :reader(later))), item)
    }
  } else {
    self == was
  }

  claim fails Refusal.not_set_aside == (place is not :at_branch(_, :reader(_)))

  // No club is worse off, even if the reader comes on their last day.
  claim if succeeds { no_club_loses(was.plan(today), @plan(today)) }
  claim if succeeds and was.can_serve_clubs(today) { @can_serve_clubs(today) }

  // A short loan from that day is still as long as the reader had asked for.
  claim if succeeds and @items[item].place.offer() is some(offer) and offer.due is some(due) {
    offer.min_days is some(asked) and due - offer.collect_by >= asked
  }

  // It isn't refused for any other reason.
  claim if place is :at_branch(_, :reader(offer)) and match offer.due {
    none => was.can_spare(item, offer.collect_by + days + today.policy.loan_days, today)
    some(due) => was.can_spare(item, due, today)
      and offer.min_days is some(asked)
      and due - (offer.collect_by + days) >= asked
  } {
    succeeds
  }

  :at_branch(branch, :reader(offer)) = @items[item].place else fail Refusal.not_set_aside
  collect_by = offer.collect_by + days
  if not offer.leaves_min_days(collect_by) { fail Refusal.too_few_days }

  var trial = copy self
  trial.items[item].place = :at_branch(branch, :reader(Offer { ..offer, collect_by }))
  trial.record_last_day(item)

  // Today's vans make no difference. Any club that this copy could still have reached can also be
  // reached by a copy that leaves a shelf tomorrow.
  if @plan(today).is_harmed_by(trial.plan(today)) { fail Refusal.club_would_be_short }
  self = trial
}

// Returns whether a loan from `start` is known to be as long as the reader had asked for. Everyone
// accepts a full one.
fn Offer.leaves_min_days(self, start: Day) -> Bool {
  due = @due else return true
  @min_days is some(days) and start + days <= due
}
