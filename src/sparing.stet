// Whether the clubs can spare a copy, and until when. The answer comes from planning again as if
// the copy were out.
part of title

// Returns whether the copy can be out until `due`, and be late, without leaving any club shorter
// than it is in `before`.
fn Title.can_stay_out(self, item: Size, due: Day, before: Plan, today: Today, vans: Vans) -> Bool {
  claim if @is_whole(before) { result == @can_spare_if(vans, item, due, today) }
  claim if @can_spare_if(vans, item, due, today) and are_counts(before) { result }

  out: Supply = :out(today.back_by(due))
  if before.is_harmed_by(@plan_with(item, out, today)) { return false }
  not (@is_last_day_to_ship(today) and before.is_harmed_by(@plan_with(item, out, today, vans)))
}

// Returns the latest due date that fits, up to `latest`, given that `earliest` does. Once one
// doesn't fit, no later one does.
fn Title.latest_due(
  self,
  item: Size,
  earliest: Day,
  latest: Day,
  plan: Plan,
  today: Today,
  vans: Vans,
) -> Day {
  require earliest <= latest
  claim earliest <= result <= latest
  claim if @is_whole(plan) and result != earliest { @can_spare_if(vans, item, result, today) }
  claim if are_counts(plan) and result != latest {
    not @can_spare_if(vans, item, result + 1, today)
  }

  var fits = earliest, too_late = latest + 1
  while too_late - fits > 1 {
    due = fits + (too_late - fits) / 2
    if @can_stay_out(item, due, plan, today, vans) { fits = due } else { too_late = due }
  }

  fits
}

// Given that a full loan doesn't fit, returns the latest due date that does, or none if there isn't
// one that's at least `min_days` from today.
fn Title.short_due(
  self,
  item: Size,
  min_days: SomeDays,
  plan: Plan,
  today: Today,
  vans: Vans,
) -> Day? {
  proved require are_counts(plan)
  proved require not @can_spare_if(vans, item, today.day + today.policy.loan_days, today)
  claim if @can_spare_if(vans, item, today.day + min_days, today) { result is not none }
  claim if result is some(due) {
    today.day + min_days <= due < today.day + today.policy.loan_days
      and not @can_spare_if(vans, item, due + 1, today)
      and (not @is_whole(plan) or @can_spare_if(vans, item, due, today))
  }

  (earliest, latest) = (today.day + min_days, today.due_after(today.day) - 1)
  if earliest > latest or not @can_stay_out(item, earliest, plan, today, vans) { return none }
  @latest_due(item, earliest, latest, plan, today, vans)
}

// Returns what the plan would be if one copy were somewhere else.
fn Title.plan_with(self, item: Size, supply: Supply, today: Today, vans: Vans = :to_leave) -> Plan {
  spec due = if supply is :out(back) { back - today.policy.late_days } else { 0 }
  claim result.shortfalls.size == @reservations.size and are_counts(result)
  claim if supply is :out(_) { none_short(result) == @can_spare_if(vans, item, due, today) }

  var supplies = @supplies(today, vans)
  supplies[item] = supply
  needs = @needs(today)
  prove if supply is :out(_) {
    is_servable(supplies, needs, today) == @can_spare_if(vans, item, due, today)
  }

  planner.plan(supplies, needs, today)
}

// Returns what the plan would be if some of today's vans had left.
fn Title.plan_if(self, vans: Vans, today: Today) -> Plan {
  claim result.shortfalls.size == @reservations.size and are_counts(result)
  claim none_short(result) == @can_serve_clubs_if(vans, today)

  (supplies, needs) = (@supplies(today, vans), @needs(today))
  proof @planner_agrees(supplies, needs, away: none, today, vans)
  planner.plan(supplies, needs, today)
}

// Whether it's a plan for this title's clubs in which none is late or short.
spec fn Title.is_whole(self, plan: Plan) -> Bool {
  plan.shortfalls.size == @reservations.size and none_short(plan)
}
