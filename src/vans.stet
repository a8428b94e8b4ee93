// A branch does its tasks once a day, and nothing records when. So a plan expects each copy on a
// shelf to leave today if it has to, but no new promise may count on that.
part of title

// What to suppose about today's vans. It only affects the copies that are on a shelf.
type Vans = to_leave | gone | gone_except(branch: Str)

fn Vans.has_left(self, branch: Str) -> Bool {
  match self {
    :to_leave => false
    :gone => true
    :gone_except(last) => branch != last
  }
}

// Whether a copy that's shipped tomorrow would just miss a club's first day, or its last day to
// collect. On any other day the vans make no difference, so there's no need to plan without them.
pub fn Title.is_last_day_to_ship(self, today: Today) -> Bool {
  arrives = today.arrival(today.day)
  @reservations.any(club => club.first_day == arrives or club.collect_by(today) == arrives)
}

// Returns whether some copy has to leave a shelf today, for no club to be shorter than in `plan`.
pub fn Title.needs_a_van(self, plan: Plan, today: Today) -> Bool {
  claim if @is_whole(plan) and @can_serve_clubs(today) {
    result != @can_serve_clubs_if(:gone, today)
  }

  claim if are_counts(plan) and @can_serve_clubs_if(:gone, today) { not result }

  @is_last_day_to_ship(today) and plan.is_harmed_by(@plan_if(:gone, today))
}

// On a last day to ship, the plan may count on other shelves, but only the copy in hand is sure to
// leave. Returns where it would go if no other did, or none if that can wait until tomorrow.
fn Title.place_if_vans_are_gone(self, item: Size, branch: Str, plan: Plan, today: Today) -> Place? {
  claim if result is some(place) {
    place.is_for_a_club() and place.is_instruction(branch, @reservations, today)
  }

  spec is_in_hand = @items[item].place == :at_branch(branch, :undecided)
  claim if result is some(place) and is_in_hand and @is_whole(plan) and @can_serve_clubs(today) {
    @with_place(item, place).can_serve_clubs(today)
  }

  if not @is_last_day_to_ship(today) { return none }
  arrives = today.arrival(today.day)

  // It isn't sent away from a club at this branch, which would then need a van too.
  without = @plan_with(item, :missing, today, :gone)
  var own = List.filled_by(@reservations.size, at => Size(at))
  own.retain(at => @reservations[at].branch == branch and @reservations[at].first_day <= arrives)
  own.retain(at => without.shortfalls[at].exceeds(plan.shortfalls[at]))
  if own.min_by(at => @reservations[at].first_day) is some(first) {
    return :at_branch(branch, :club(@reservations[first].id))
  }

  booking = try @plan_with(item, :at(branch, today.day), today, :gone).next_booking(item)
  if booking.by > arrives { return none }
  place = @place_for_club(booking, branch, today)
  var trial = copy self
  trial.items[item].place = place
  if plan.is_harmed_by(trial.plan(today)) { none } else { place }
}
