// Looks at each step of a season for the harm that a rule is there to prevent. `was` is the season
// before that step, and `now` after it.
import ../calendar { Day, SomeDays, Today }
import ../forecast { ExpectedLoan }
import ../title { Offer, Refusal, Reservation, Title }
import ../title_changes
import ./model
import ./season { branches, Season }

pub fn catching_up(was: Title, now: Season) {
  (title, day) = (now.title, now.today.day)

  // Any member's change begins with this, so the store's rules have to allow it.
  expect title_changes.only_renews("someone", was, title, day)
    and title_changes.keeps_others_waiting("someone", was, title, day)
    and title_changes.gives_no_time(was, title)
    and title_changes.moves_nobody_with_an_offer(was, title)
    and title_changes.keeps_others_reservations("someone", false, was, title, day)
    and title_changes.keeps_order(was, title)

  // Nobody loses their place before their last day is over.
  for waiter in was.waiting.filter(it => title.find_waiter(it.reader) is none) {
    expect was.item_offered_to(waiter.reader) is some(item)
      and was.items[item].place.offer() is some(offer)
      and offer.collect_by < day
    if now.last_days.get(waiter.ticket) is some(last) { expect last < day }
  }

  expect title.waiting.map(waiter => waiter.reader) == now.line
}

// A read catches up too, and saves nothing. So what it shows has to be what a later one builds on.
pub fn quiet_days(now: Season) {
  var watched = copy now.title
  for day in now.today.day..now.today.day + 7 {
    var unwatched = copy now.title
    today = Today { ..now.today, day }
    unwatched.catch_up(today)
    for _ in 0..2 {
      watched.catch_up(today)
      expect watched == unwatched
    }

    // No offer is left whose copy would help a club.
    for item in watched.items {
      offer = item.place.offer() else continue
      var freed = copy watched
      freed.leave(offer.reader)
      expect not freed.plan(today).is_harmed_by(watched.plan(today))
    }
  }
}

pub fn reservation(was: Season, now: Season, wanted: Reservation, is_confirmed: Bool) {
  if not model.can_serve_clubs(was) { return }
  if is_confirmed {
    expect model.is_as_safe_as(now, was)
  } else {
    expect model.could_cost_a_club(was, :reservation(wanted))
  }
}

// `club` has collected all that the desk would lend it today.
pub fn collection(was: Season, club: Reservation) {
  expect club.collect_by(was.today) == was.told.get(club.id)
  is_promised = was.is_orderly and was.promised.has(club.id) and club.first_day == was.today.day
  if is_promised { expect club.collected == club.copies }
}

pub fn no_club_is_excused(now: Season) {
  expect now.title.reservations.all(club => now.promised.has(club.id))
}

pub type Answer = due(Day) | refused(Refusal)

pub fn loan(was: Season, item: Size, reader: Str, min_days: SomeDays?, answer: Answer) {
  (place, today) = (was.title.items[item].place, was.today)
  is_theirs = place is :at_branch(_, :reader(_))
  var gone_away = copy was
  gone_away.title.leave(reader)
  short_loan_at_the_desk(was, item, reader, min_days, gone_away, answer)

  :due(due) = answer else {
    expect not is_theirs
    if answer is :refused(:club_would_be_short) { expect not model.full_loan_fits(gone_away, item) }
    return
  }

  if place.offer()?.due is some(offered) {
    expect due == offered and was.asked.get(reader) is some(days) and today.day + days <= due
  } else if due != today.day + today.policy.loan_days {
    expect min_days is some(days)
      and today.day + days <= due
      and not model.full_loan_fits(gone_away, item)
  } else if not is_theirs {
    if model.can_serve_clubs(gone_away) { expect model.full_loan_fits(gone_away, item) }
    if first_without_a_copy(was) is some(first) {
      expect was.line.find(reader) is some(at) and at <= first
    }
  }
}

// Returns a position in the season's line.
fn first_without_a_copy(season: Season) -> Size? {
  season.line.find_where(reader => season.title.item_offered_to(reader) is none)
}

// The desk's answer, if the reader accepts less than a full loan, and only that could fit.
fn short_loan_at_the_desk(
  was: Season,
  item: Size,
  reader: Str,
  min_days: SomeDays?,
  gone_away: Season,
  answer: Answer,
) {
  days = min_days else return
  if not (was.shelved().has(item) and model.can_serve_clubs(was)) { return }
  if model.full_loan_fits(gone_away, item) { return }
  offer = model.short_offer(was, item, was.title.items[item].place.branch(), was.shelved())
  ahead = was.line[..(was.line.find(reader) else was.line.size)]
  suits_someone_ahead = offer is some(first) and ahead.has(first.reader)
  expect answer == match model.short_due(gone_away, item, gone_away.shelved()) {
    some(due) if due - was.today.day >= days => if suits_someone_ahead {
      :refused(:readers_ahead)
    } else {
      :due(due)
    }
    else => :refused(:club_would_be_short)
  }
}

pub fn renewal(was: Season, item: Size, refusal: Refusal?) {
  request = model.Request.full_loan(item)
  if refusal is none and model.can_serve_clubs(was) {
    expect not model.could_cost_a_club(was, request)
  }

  if refusal == :club_would_be_short {
    expect not model.can_grant(was, request) or model.could_cost_a_club(was, request)
  }
}

pub fn extension(was: Season, now: Season, item: Size, days: Int, refusal: Refusal?) {
  if refusal is not none { expect now.title == was.title }
  :at_branch(branch, :reader(offer)) = was.title.items[item].place else {
    expect refusal == :not_set_aside
    return
  }

  collect_by = offer.collect_by + days
  due = offer.due else (collect_by + was.today.policy.loan_days)
  if offer.due is not none
      and was.asked.get(offer.reader) is some(asked)
      and due - collect_by < asked {
    expect refusal == :too_few_days
  } else if model.can_grant(was, :loan_until(item, due)) {
    expect refusal is none
  } else if model.can_serve_clubs(was) {
    expect refusal == :club_would_be_short
  }

  if refusal is not none { return }
  expect now.title.items[item].place == :at_branch(branch, :reader(Offer { ..offer, collect_by }))
  expect model.is_as_safe_as(now, was)

  // Even while a club is short, nobody's offer is taken back because of it.
  var caught_up = copy now.title
  caught_up.catch_up(now.today)
  expect caught_up == now.title
}

// For a copy that wasn't waiting at a branch for a reader.
pub fn check_in(was: Season, now: Season, item: Size, branch: Str) {
  earlier_offer = was.title.items[item].place.offer()

  // A copy that has come for a reader isn't taken back, and a new offer counts on no van today.
  stuck = if earlier_offer is none { was.shelved() } else { [] }
  instruction(now, item)
  offer_of_short_loan(was, now, item, branch, stuck)
  offer_of_full_loan(now, item, branch, stuck)
  if not model.can_serve_clubs(was) { return }

  expect model.is_as_safe_as(now, was)
  is_offered = now.title.items[item].place.offer() is not none
  if earlier_offer is some(offer) {
    expect is_offered
      or (offer.due is some(due) and not model.suits(now, now.waiter(offer.reader), branch, due))
  } else if is_offered {
    expect model.can_serve_after_tasks(now, branches)
  }
}

fn instruction(now: Season, item: Size) {
  (place, unserved) = (now.title.items[item].place, first_without_a_copy(now))
  if place.offer() is some(offer) {
    // Nobody who joined earlier is still without a copy, if this one is for a full loan.
    if offer.due is none and unserved is some(first) { expect now.line[..first].has(offer.reader) }
  } else if model.full_loan_fits(now, item) {
    // A loan would fit, so the copy isn't held, and nobody is left waiting for it.
    expect place is not :at_branch(_, :club(_)) and unserved is none
  } else if place is :at_branch(branch, _) {
    expect model.short_offer(now, item, branch, now.shelved()) is none
  }
}

// A short loan is offered just when the model offers one, and on the same terms.
fn offer_of_short_loan(was: Season, now: Season, item: Size, branch: Str, stuck: [Size]) {
  place = now.title.items[item].place
  if model.can_grant(was, :full_loan(item), stuck) {
    expect place.offer()?.due is none
  } else if model.can_serve_clubs(was) {
    expect place.offer() == model.short_offer(was, item, branch, stuck)
  }

  // Even while a club is short, it's at its reader's branch, and suits nobody who's passed over.
  offer = place.offer() else return
  due = offer.due else return
  waiter = now.waiter(offer.reader)
  expect place.branch() == waiter.branch and model.suits(now, waiter, branch, due)
  for ahead in now.title.waiting.filter(it => it.ticket < waiter.ticket) {
    expect now.title.item_offered_to(ahead.reader) is not none
      or not model.suits(now, ahead, branch, due)
  }
}

// A new offer of a full loan lasts as long as is owed, or else for as long as its loan fits. Only
// the first kind can cost a place.
fn offer_of_full_loan(now: Season, item: Size, branch: Str, stuck: [Size]) {
  place = now.title.items[item].place
  offer = place.offer() else return
  if offer.due is not none { return }
  waiter = now.waiter(offer.reader)
  ready = if place.branch() == branch { now.today.day } else { model.reaches(now, waiter, branch) }
  owed = model.owed_until(now, waiter, ready)
  expect offer.collect_by <= owed
  expect offer.is_costly_to_miss == (offer.collect_by == owed and place.branch() == waiter.branch)
  if offer.collect_by < owed {
    a_day_later = offer.collect_by + 1 + now.today.policy.loan_days
    expect not model.can_grant(now, :loan_until(item, a_day_later), stuck)
  }
}

// The branch's list has run out.
pub fn finished_tasks(now: Season, branch: Str) {
  no_short_offer_is_left(now, branch)
  van_can_leave(now, branch)
}

fn no_short_offer_is_left(now: Season, branch: Str) {
  if not now.has_short_loans { return }
  for item in now.shelved().filter(at => now.title.items[at].place.branch() == branch) {
    var scanned = copy now.title
    scanned.check_in(item, branch, now.today)
    expect scanned.items[item].place.offer()?.due is none
  }
}

// No club needs this branch to look again, whichever others have done their tasks already.
fn van_can_leave(now: Season, branch: Str) {
  if model.can_serve_after_tasks(now, branches) { return }
  for done in model.subsets(branches) {
    if model.can_serve_after_tasks(now, done) {
      expect model.can_serve_after_tasks(now, done + [branch])
    }
  }
}

// Once every branch's tasks are done together, no copy that they left on a shelf is idle either.
pub fn no_copy_is_idle(now: Season) {
  for item in now.shelved() { instruction(now, item) }
}

// `borrowed` has the loan that each reader really gets, if everyone is punctual.
pub fn expected_dates(now: Season, borrowed: Map<Text, ExpectedLoan>) {
  expected = forecast.expected_loans(now.title, now.today)
  expect expected.all((_, it) => it.day >= now.today.day)
  if now.is_orderly { expect now.line.all(reader => expected.has(reader)) }
  expect borrowed == expected
}
