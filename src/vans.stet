// A branch does its tasks once a day, and nothing records when. So a plan expects each copy on a
// shelf to leave today if it has to, but no new promise may count on that.
part of title

// What to suppose about today's vans. It only affects the copies that are on a shelf.
type Vans = to_leave | gone | gone_except(branch: Str)

fn Vans.has_left(self, branch: Str) -> Bool {
  match self {
    :to_leave => false
    :gone => true
    :gone_except(last) => branch != last
  }
}

// Whether a copy that's shipped tomorrow would just miss its first day, or its last day to collect.
fn Reservation.is_last_day_to_ship(self, today: Today) -> Bool {
  arrives = today.arrival(today.day)
  @first_day == arrives or @collect_by(today) == arrives
}

// On any other day the vans make no difference, so there's no need to plan without them.
pub fn Title.is_last_day_to_ship(self, today: Today) -> Bool {
  @reservations.any(club => club.is_last_day_to_ship(today))
}

fn Title.plan_if(self, vans: Vans, today: Today) -> Plan {
  claim result.shortfalls.size == @reservations.size and are_counts(result)
  claim none_short(result) == @can_serve_clubs_if(vans, today)

  (supplies, needs) = (@supplies(today, vans), @needs(today))
  proof @planner_agrees(supplies, needs, -1, 0, today, vans)
  planner.plan(supplies, needs, today)
}

// Returns whether some copy has to leave a shelf today, for no club to be shorter than in `plan`.
pub fn Title.needs_a_van(self, plan: Plan, today: Today) -> Bool {
  claim if @is_whole(plan) and @can_serve_clubs(today) {
    result != @can_serve_clubs_if(:gone, today)
  }

  claim if are_counts(plan) and @can_serve_clubs_if(:gone, today) { not result }

  @is_last_day_to_ship(today) and plan.is_harmed_by(@plan_if(:gone, today))
}

// On a last day to ship, the plan may count on other shelves, but only the copy in hand is sure to
// leave. So it goes to a club that would lack it if none of those did, if there is one.
fn Title.place_if_vans_are_gone(self, item: Size, branch: Str, plan: Plan, today: Today) -> Place? {
  claim if result is some(place) {
    place.is_for_a_club() and place.is_instruction(branch, @reservations, today)
  }

  claim if result is some(place) and @is_whole(plan) {
    @with_place(item, place).can_serve_clubs(today)
  }

  if not @is_last_day_to_ship(today) { return none }
  without = @plan_with(item, :missing, today, :gone)
  var lacking = List<Size>()
  for at, club in @reservations {
    is_in_reach = if club.branch == branch {
      club.first_day <= today.arrival(today.day)
    } else {
      club.is_last_day_to_ship(today)
    }

    if is_in_reach and without.shortfalls[at].exceeds(plan.shortfalls[at]) { lacking.push(at) }
  }

  // This branch's own clubs come first. Of the others, one that's late already comes last.
  lacking.sort_by(at => {
    club = @reservations[at]
    if club.branch == branch { (0, club.first_day) } else { (1, -club.first_day) }
  })

  for at in lacking {
    club = @reservations[at]
    place = place_for(:club(club.id), branch, club.branch, today)
    var trial = copy self
    trial.items[item].place = place
    if not plan.is_harmed_by(trial.plan(today)) { return place }
  }

  none
}
