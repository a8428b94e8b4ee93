// Clubs' reservations.
part of title

pub const max_days_ahead = 1_100  // about three years

pub type CopyCount = Int where 1 <= it <= 50

pub data Reservation {
  id: Text,
  leader: Text,
  club: Text,
  branch: Text,
  copies: CopyCount,
  first_day: Day,  // The club can collect its copies from this day,
  last_day: Day,   // and they're due back on this one.
  collected: Size = 0,

  // The policy's, as it was confirmed. Earlier releases didn't save this, so theirs have none until
  // the policy next changes.
  pickup_days: Days? = none,
} where collected <= copies

// Copies that the club hasn't collected by this day go back into circulation.
pub fn Reservation.collect_by(self, today: Today) -> Day {
  claim result == @last_chance(today)

  min(@first_day + (@pickup_days else today.policy.pickup_days), @last_day)
}

// What the planner is told of a club. Until its time to collect is over, it wants all that it
// lacks, from its first day or else at once.
spec fn Reservation.asks_for(self, need: Need, today: Today) -> Bool {
  last_chance = @last_chance(today)
  need.branch == @branch
    and need.wanted == (if today.day <= last_chance { @copies - @collected } else { 0 })
    and need.first_day == @first_day
    and need.day == max(@first_day, today.day)
    and need.collect_by == last_chance
    and need.back == @last_day + club_late_days(today)
}

fn Reservation.need(self, today: Today) -> Need {
  claim @asks_for(result, today)

  collect_by = @collect_by(today)
  Need {
    branch: @branch,
    wanted: if today.day <= collect_by { @copies - @collected } else { 0 },
    first_day: @first_day,
    day: max(@first_day, today.day),
    collect_by,
    back: today.club_back_by(@last_day),
  }
}

pub fn Title.find_reservation(self, id: Str) -> Size? {
  @reservations.find_where(reservation => reservation.id == id)
}

// Confirms the reservation if all of its copies can be there on its first day, at no cost to the
// clubs that are already confirmed, even if those that are short get what they lack.
pub fn Title.reserve(edit self, wanted: Reservation, today: Today) {
  spec as_told = Reservation { ..wanted, pickup_days: today.policy.pickup_days }
  claim if succeeds { no_club_loses((old self).plan(today), @plan(today)) }
  claim if succeeds {
    @reservations.last() == as_told and @plan(today).shortfalls.last()?.on_the_day == 0
  }

  // If every club could be served before, they all can be now, along with this one. That's also so
  // if today's vans have left, or all but the one from its own branch.
  claim if succeeds and (old self).can_serve_clubs(today) { @can_serve_clubs(today) }
  claim if succeeds and (old self).can_serve_clubs_if(:gone, today) {
    @can_serve_clubs_if(:gone, today)
  }

  claim if succeeds and (old self).can_serve_clubs_if(:gone_except(wanted.branch), today) {
    @can_serve_clubs_if(:gone_except(wanted.branch), today)
  }

  // It's added as it was asked for, and a refusal changes nothing.
  spec with_club = Title { ..old self, reservations: old @reservations + [as_told] }
  claim if succeeds { self == with_club } else { self == old self }

  // Its last day to collect is the same from now on, whatever the policy becomes.
  claim if succeeds {
    every later: Today {
      @reservations.last()?.last_chance(later)
        == min(wanted.first_day + today.policy.pickup_days, wanted.last_day)
    }
  }

  // It isn't refused if its dates are valid, and any arrangement serves it along with the others
  // without today's vans.
  claim if today.day <= wanted.first_day <= wanted.last_day <= today.day + 1_100
      and old @reservations.size < 24
      and with_club.can_serve_clubs_if(:gone, today) {
    succeeds
  }

  if not (today.day <= wanted.first_day <= wanted.last_day <= today.day + max_days_ahead) {
    fail Refusal.bad_dates
  }

  if @reservations.size >= max_reservations { fail Refusal.too_many_reservations }
  club = Reservation { ..wanted, pickup_days: today.policy.pickup_days }
  if not @has_room_for(club, today) { fail Refusal.too_few_copies(@most_copies_for(club, today)) }
  @reservations.push(club)
}

// Gives the pickup days that they go by today to the reservations that were saved without any.
pub fn Title.record_pickup_days(edit self, today: Today) {
  // Each club's last day to collect stays as it's shown today, whatever the policy becomes.
  claim self == Title { ..old self, reservations: @reservations }
  claim @reservations.size == old @reservations.size and every at, was in old @reservations {
    @reservations[at] == Reservation { ..was, pickup_days: @reservations[at].pickup_days }
      and every later: Today {
        @reservations[at].last_chance(later) == was.last_chance(today)
      }
  }

  for edit club in @reservations {
    club.pickup_days = club.pickup_days else today.policy.pickup_days
  }
}

fn Title.has_room_for(self, wanted: Reservation, today: Today) -> Bool {
  var trial = copy self
  trial.reservations.push(wanted)
  (before, plan) = (@plan(today), trial.plan(today))
  if not fits(plan, before) { return false }

  // It can't count on today's vans. Nor can it take a copy from its own branch's shelves that
  // another club is waiting for, since every other branch may have done its tasks.
  if trial.is_last_day_to_ship(today) {
    for vans in [Vans.gone, :gone_except(wanted.branch)] {
      if not fits(trial.plan_if(vans, today), @plan_if(vans, today)) { return false }
    }
  }

  // A club that's short gets any copy that's handed in while it can still collect, which the plan
  // doesn't foresee. So there has to be room for those copies too.
  owed = @copies_owed_before(wanted, plan, today)
  if owed == 0 { return true }
  var needs = trial.needs(today)
  needs[@reservations.size].wanted += owed
  fits(planner.plan(trial.supplies(today), needs, today), before)
}

// Returns whether a plan with one more club serves that one, and leaves no other any shorter.
fn fits(plan: Plan, before: Plan) -> Bool {
  plan.shortfalls[before.shortfalls.size].on_the_day == 0 and not before.is_harmed_by(plan)
}

// Returns how many more copies the short clubs could be keeping from a new one on its first day.
fn Title.copies_owed_before(self, wanted: Reservation, plan: Plan, today: Today) -> Int {
  var owed = 0
  for at, club in @reservations {
    if not (club.first_day <= wanted.first_day < today.arrival(today.club_back_by(club.last_day))) {
      continue
    }

    owed += plan.shortfalls[at].on_the_day

    // It may be shipped a copy late, and then get another first. That one has to travel again.
    collect_by = club.collect_by(today)
    may_be_shipped = club.first_day < collect_by and today.arrival(today.day) <= collect_by
    is_too_far = club.branch != wanted.branch and wanted.first_day < today.arrival(collect_by)
    if may_be_shipped and is_too_far { owed += plan.shortfalls[at].in_the_end }
  }

  owed
}

fn Title.most_copies_for(self, refused: Reservation, today: Today) -> Int {
  for copies in reverse 1..refused.copies {
    if @has_room_for(Reservation { ..refused, copies, collected: 0 }, today) { return copies }
  }

  0
}

// Copies that the club has collected stay on loan to its leader.
pub fn Title.cancel(edit self, reservation: Size) {
  claim self == Title { ..old self, reservations: (old @reservations).without(reservation) }

  _ = @reservations.remove(reservation)
}

// Whether one club starts before another, or on the same day and wasn't confirmed after it.
spec fn Title.is_no_later(self, one: Int, other: Int) -> Bool {
  @reservations.get(one) is some(a)
    and @reservations.get(other) is some(b)
    and (a.first_day < b.first_day or (a.first_day == b.first_day and one <= other))
}
