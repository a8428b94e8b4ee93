// Plays seasons of random library life, and looks for the harm that each rule is there to prevent.
import random
import ../calendar { Day, Policy, SomeDays, Today }
import ../forecast { ExpectedLoan }
import ../pull_list
import ../title { Offer, Refusal, Reservation, Title }
import ../title_changes
import ./model
import ./season { branches, Season }

fn any_policy(edit rng: random.Rng, has_short_loans: Bool) -> Policy {
  Policy {
    loan_days: 1 + rng.below(if has_short_loans { 14 } else { 5 }),
    late_days: rng.below(3),
    transfer_days: 1 + rng.below(3),
    pickup_days: rng.below(4),
  }
}

fn new_season(seed: u64, is_orderly: Bool, has_short_loans: Bool) -> Season {
  var rng = random.new(seed), title = Title("Emma", "Austen")
  policy = any_policy(edit rng, has_short_loans)
  for at in 0..1 + rng.below(5) { _ = title.add_item("c{at}", branches[rng.below(3)]) }
  Season { rng, title, today: Today { day: 0, policy }, is_orderly, has_short_loans }
}

fn play_season(seed: u64, is_orderly: Bool) {
  var season = new_season(seed, is_orderly, has_short_loans: each(false, true))
  for day in 0..80 {
    season.today.day = day
    season.play_day()
    if is_orderly {
      expect season.title.reservations.all(club => season.promised.has(club.id))
    }

    if day % 8 == 0 { season.check_forecast() }
  }
}

type Errand = tasks(branch: Text) | returns | new_copy | request | more_time | clubs

// Each branch does its tasks once, at any point in the day.
fn Season.play_day(edit self) {
  if @rng.below(12) == 0 { @change_policy() }
  is_staffed = @is_orderly or @rng.below(3) == 0
  var errands: List<Errand> = [:returns]
  if @rng.below(30) == 0 { errands.push(:new_copy) }
  errands.grow_by(@rng.below(5), :request)
  if @rng.below(3) == 0 { errands.push(:more_time) }
  if is_staffed {
    errands += branches.map(branch => Errand.tasks(branch)) + [Errand.clubs]
  }

  @rng.shuffle(edit errands)
  for errand in errands { @run(errand) }
  if not @is_orderly { @check_quiet_days() }
  if is_staffed {
    @serve_clubs(all_come: false)  // One may have been confirmed for today.
    @check_shelves()
  }
}

fn Season.run(edit self, errand: Errand) {
  match errand {
    :tasks(branch) => @clear_tasks(branch)
    :returns => @receive_copies()
    :new_copy => @add_copy()
    :request => @serve_someone()
    :more_time => @extend()
    :clubs => {
      @receive_copies()  // A copy may arrive on its club's first day.
      @serve_clubs(all_come: false)
    }
  }
}

test "in an orderly season, every confirmed club has all of its copies on its first day" (
  seed: u64,
) {
  play_season(seed, is_orderly: true)
}

test "the other rules hold even if copies are lost and tasks are neglected" (seed: u64) {
  play_season(seed, is_orderly: false)
}

// In a long season, a club's last day to ship seldom finds its copies still on other shelves.
test "on a club's last day to ship, its copies leave whatever order things happen in" (seed: u64) {
  var rng = random.new(seed)
  for round in 0..60 {
    var season = new_season(u64(rng.below(1 << 60)), is_orderly: true, has_short_loans: round >= 30)
    season.crowd_tomorrows_van()
    for day in 1..=1 + season.today.policy.transfer_days {
      season.today.day = day
      season.play_day()
    }
  }
}

// Once today's tasks are done, confirms clubs whose last day to ship is tomorrow, and lets readers
// have what they can.
fn Season.crowd_tomorrows_van(edit self) {
  @add_copy()
  for _ in 0..3 { @reserve_for(@today.day + 1 + @today.policy.transfer_days) }
  if @has_short_loans {
    @reserve()
    for reader in ["r0", "r1"] { @join(reader) }
  }

  for _ in 0..4 { @serve_someone() }
  for item in 0..@title.items.size {
    if @title.items[item].place is :at_branch(branch, _) and @rng.below(4) == 0 {
      @scan(item, branch)
    }
  }

  @receive_copies()
  @serve_clubs(all_come: false)
}

// A loss may leave any club short, but it's no excuse for one that's confirmed afterward.
test "a club that's confirmed while another is short has all of its copies on its first day" (
  seed: u64,
) {
  var rng = random.new(seed)
  for round in 0..45 {
    var season = new_season(u64(rng.below(1 << 60)), is_orderly: true, has_short_loans: round >= 30)
    for day in 0..40 {
      season.today.day = day
      if day % 10 == 0 { season.lose_a_needed_copy() }
      season.play_day()
    }
  }
}

// Lends and reserves what it can, so that a loss is likely to be felt.
fn Season.lose_a_needed_copy(edit self) {
  @add_copy()
  for item in 0..@title.items.size {
    @catch_up()
    @reserve()
    @lend(item, @title.items[item].place.offer()?.reader else "r0")
  }

  item = @title.plan(@today).bookings.first()?.item else return
  @title.remove_item(item)
  @promised.clear()
  @catch_up()
  for _ in 0..4 { @reserve() }
}

fn Season.catch_up(edit self) {
  (was, day) = (copy @title, @today.day)
  @title.catch_up(@today)

  // Any member's change begins with this, so the store's rules have to allow it.
  expect title_changes.only_renews("someone", was, @title, day)
    and title_changes.keeps_others_waiting("someone", was, @title, day)
    and title_changes.gives_no_time(was, @title)
    and title_changes.moves_nobody_with_an_offer(was, @title)
    and title_changes.keeps_others_reservations("someone", false, was, @title, day)
    and title_changes.keeps_order(was, @title)

  // Nobody loses their place before their last day is over.
  for waiter in was.waiting.filter(it => @title.find_waiter(it.reader) is none) {
    expect was.item_offered_to(waiter.reader) is some(item)
      and was.items[item].place.offer() is some(offer)
      and offer.collect_by < day
    if @last_days.get(waiter.ticket) is some(last) { expect last < day }
  }

  @line.retain(reader => @title.find_waiter(reader) is not none)
  expect @title.waiting.map(waiter => waiter.reader) == @line
}

// A read catches up too, and saves nothing. So what it shows has to be what a later one builds on.
fn Season.check_quiet_days(self) {
  var watched = copy @title
  for day in @today.day..@today.day + 7 {
    var unwatched = copy @title
    today = Today { ..@today, day }
    unwatched.catch_up(today)
    for _ in 0..2 {
      watched.catch_up(today)
      expect watched == unwatched
    }

    // No offer is left whose copy would help a club.
    for item in watched.items {
      offer = item.place.offer() else continue
      var freed = copy watched
      freed.leave(offer.reader)
      expect not freed.plan(today).is_harmed_by(watched.plan(today))
    }
  }
}

fn Season.any_branch(edit self) -> Text { branches[@rng.below(3)] }

// A new policy is never refused. In an orderly season the manager looks first, and keeps the old
// one if the new one would leave a club short or put a loan past its margin.
fn Season.change_policy(edit self) {
  was = @today.policy
  @today.policy = any_policy(edit @rng, @has_short_loans)
  is_past_margin = @title.items.any(item => {
    item.place is :on_loan(loan) and @today.day > @last_day_to_return(loan)
  })

  if @is_orderly and (is_past_margin or not model.can_serve_clubs(self)) { @today.policy = was }
}

fn Season.add_copy(edit self) {
  if @title.items.size >= 6 { return }  // The slow model tries every copy for every seat.
  @catch_up()
  branch = @any_branch()
  @scan(@title.add_item("added on {@today.day}", branch), branch)
}

fn Season.receive_copies(edit self) {
  for item in 0..@title.items.size {
    is_delayed = not @is_orderly and @rng.below(2) == 0
    match copy @title.items[item].place {
      :in_transit(to, arrives, _) if @today.day >= arrives and not is_delayed => @scan(item, to)
      :in_transit(to, arrives, _) if @today.day < arrives and @rng.below(4) == 0 =>
        @receive_early(item, to)
      :on_loan(loan) => {
        is_last_day = @today.day >= @last_day_to_return(loan)
        if (is_last_day and not is_delayed) or @rng.below(12) == 0 { @scan(item, @any_branch()) }
      }
      else => {}
    }
  }
}

// An early van may be in time for a club that was short. That one then gets a copy that a later one
// was counting on, and no spare was shipped in case it did.
fn Season.receive_early(edit self, item: Size, branch: Str) {
  @catch_up()
  before = @title.plan(@today).shortfalls
  @scan(item, branch)
  after = @title.plan(@today).shortfalls
  for at, helped in @title.reservations {
    if not before[at].exceeds(after[at]) { continue }
    for later in @title.reservations.filter(club => club.first_day > helped.first_day) {
      @promised.retain(id => id != later.id)
    }
  }
}

fn Season.serve_someone(edit self) {
  @catch_up()
  (item, reader) = (@rng.below(@title.items.size), "r{@rng.below(6)}")
  match @rng.below(12) {
    0..=2 => @reserve()
    3..=4 => @join(reader)
    5..=7 => @lend(item, @title.items[item].place.offer()?.reader else reader)
    8..=9 => @renew(item)
    10 => if @rng.below(3) == 0 and not @title.reservations.is_empty() {
      @title.cancel(0)
    } else {
      @title.leave(reader)
    }
    else => if not @is_orderly and @title.items.size > 1 and @rng.below(4) == 0 {
      @title.remove_item(item)
    }
  }
}

fn Season.join(edit self, reader: Str) {
  @title.join(reader, @any_branch(), @any_min_days())
  @line.push_unique(reader)
}

fn Season.any_min_days(edit self) -> SomeDays? {
  if @has_short_loans and @rng.below(4) > 0 { some(1 + @rng.below(6)) } else { none }
}

fn Season.reserve(edit self) {
  @reserve_for(@today.day + @rng.below(if @rng.below(3) == 0 { 4 } else { 20 }))
}

fn Season.reserve_for(edit self, first_day: Day) {
  if @title.reservations.size >= 4 { return }
  @clubs += 1
  wanted = Reservation {
    id: "club{@clubs}",
    leader: "lee",
    club: "Owls",
    branch: @any_branch(),
    copies: 1 + @rng.below(3),
    first_day,
    last_day: first_day + @rng.below(6),
  }

  was = copy self
  is_confirmed = {
    @title.reserve(wanted, @today)
    true
  } catch _ {
    false
  }

  if model.can_serve_clubs(was) {
    expect if is_confirmed {
      model.is_as_safe_as(self, was)
    } else {
      model.could_cost_a_club(was, :reservation(wanted))
    }
  }

  if not is_confirmed { return }
  @promised.push(wanted.id)
  @told[wanted.id] = @last_day_to_collect(wanted)
}

fn Season.lend(edit self, item: Size, take reader: Text) {
  is_theirs = @title.items[item].place is :at_branch(_, :reader(_))
  passed_over = @line.first_where(other => @title.item_offered_to(other) is none)
  var gone_away = copy self
  gone_away.title.leave(reader)
  (was, min_days) = (copy self, @any_min_days())
  loan = @title.lend(item, reader, @today, min_days) catch refusal {
    expect not is_theirs
    if refusal is :club_would_be_short { expect not model.full_loan_fits(gone_away, item) }
    was.check_short_loan(item, reader, min_days, gone_away, :refused(refusal))
    return
  }

  was.check_short_loan(item, reader, min_days, gone_away, :due(loan.due))
  if was.title.items[item].place.offer()?.due is some(due) {
    expect loan.due == due and @asked.get(reader) is some(days) and @today.day + days <= due
    return
  }

  if loan.due != @today.day + @today.policy.loan_days {
    expect min_days is some(days)
      and @today.day + days <= loan.due
      and not model.full_loan_fits(gone_away, item)
    @note_a_copy_spared()
    return
  }

  if not is_theirs and model.can_serve_clubs(gone_away) {
    expect model.full_loan_fits(gone_away, item)
  }

  if not is_theirs { @note_a_copy_spared() }
  if not is_theirs and passed_over is some(first) {
    expect @line.find(reader) is some(at) and @line.find(first) is some(first_at) and at <= first_at
  }
}

type Answer = due(Day) | refused(Refusal)

// The desk's answer, if the reader accepts less than a full loan, and only that could fit.
fn Season.check_short_loan(
  self,
  item: Size,
  reader: Str,
  min_days: SomeDays?,
  gone_away: Season,
  answer: Answer,
) {
  days = min_days else return
  if not (@shelved().has(item) and model.can_serve_clubs(self)) { return }
  if model.full_loan_fits(gone_away, item) { return }
  offer = model.short_offer(self, item, @title.items[item].place.branch(), @shelved())
  ahead = @line[..(@line.find(reader) else @line.size)]
  expect answer == match model.short_due(gone_away, item, gone_away.shelved()) {
    some(due) if due - @today.day >= days => if offer is some(first) and ahead.has(first.reader) {
      :refused(:readers_ahead)
    } else {
      :due(due)
    }
    else => :refused(:club_would_be_short)
  }
}

fn Season.renew(edit self, item: Size) {
  was = copy self
  refusal: Refusal? = {
    _ = @title.renew(item, @today)
    none
  } catch refusal {
    some(refusal)
  }

  if refusal is none and model.can_serve_clubs(was) {
    expect not model.could_cost_a_club(was, :full_loan(item))
  }

  if refusal == :club_would_be_short {
    expect not model.can_grant(was, :full_loan(item))
      or model.could_cost_a_club(was, :full_loan(item))
  }
}

// Asks for more time, mostly for a copy that's set aside.
fn Season.extend(edit self) {
  @catch_up()
  first = @rng.below(@title.items.size)
  item = first + (@title.items[first..].find_where(it => it.place.offer() is not none) else 0)
  days = 1 + @rng.below(if @rng.below(3) == 0 { 14 } else { 3 })
  was = copy self
  refusal: Refusal? = {
    @title.extend(item, days, @today)
    none
  } catch refusal {
    some(refusal)
  }

  if refusal is not none { expect @title == was.title }
  :at_branch(branch, :reader(offer)) = was.title.items[item].place else {
    expect refusal == :not_set_aside
    return
  }

  collect_by = offer.collect_by + days
  due = offer.due else (collect_by + @today.policy.loan_days)
  if offer.due is not none
      and @asked.get(offer.reader) is some(asked)
      and due - collect_by < asked {
    expect refusal == :too_few_days
  } else if model.can_grant(was, :loan_until(item, due)) {
    expect refusal is none
  } else if model.can_serve_clubs(was) {
    expect refusal == :club_would_be_short
  }

  if refusal is not none { return }
  expect @title.items[item].place == :at_branch(branch, :reader(Offer { ..offer, collect_by }))
  expect model.is_as_safe_as(self, was)
  @note_day_shown(item)

  // Even while a club is short, nobody's offer is taken back because of it.
  extended = copy @title
  @catch_up()
  expect @title == extended
}

fn Season.scan(edit self, item: Size, take branch: Text) {
  @catch_up()
  was = copy self
  @title.check_in(item, branch, @today)
  if was.title.items[item].place is :at_branch(_, :reader(_)) { return }
  @check_instruction(item)
  @check_short_offer(item, branch, was)
  @check_offer_of_full_loan(item, branch, was)
  @note_day_shown(item)
  is_offered = @title.items[item].place.offer() is not none
  if model.can_serve_clubs(was) {
    expect model.is_as_safe_as(self, was)

    // A copy that has come for a reader isn't taken back, and a new offer counts on no van today.
    if was.title.items[item].place.offer() is some(offer) {
      expect is_offered
        or (offer.due is some(due) and not model.suits(self, @waiter(offer.reader), branch, due))
    } else if is_offered {
      expect model.can_serve_after_tasks(self, branches)
    }
  }

  if is_offered { @note_a_copy_spared() }
}

fn Season.note_day_shown(edit self, item: Size) {
  offer = @title.items[item].place.offer() else return
  ticket = @waiter(offer.reader).ticket
  @last_days[ticket] = max(offer.collect_by, @last_days.get(ticket) else 0)
}

// A new offer of a full loan lasts as long as is owed, or else for as long as its loan fits. Only
// the first kind can cost a place.
fn Season.check_offer_of_full_loan(self, item: Size, branch: Str, was: Season) {
  place = @title.items[item].place
  offer = place.offer() else return
  if offer.due is not none { return }
  waiter = @waiter(offer.reader)
  ready = if place.branch() == branch { @today.day } else { model.reaches(self, waiter, branch) }
  owed = model.owed_until(self, waiter, ready)
  expect offer.collect_by <= owed
  expect offer.is_costly_to_miss == (offer.collect_by == owed and place.branch() == waiter.branch)
  if offer.collect_by < owed {
    stuck = if was.title.items[item].place.offer() is none { was.shelved() } else { [] }
    a_day_later = offer.collect_by + 1 + @today.policy.loan_days
    expect not model.can_grant(self, :loan_until(item, a_day_later), stuck)
  }
}

// A copy has to circulate if a loan fits, even while a club is short. That club may then get a copy
// that a later one was left to count on, as NOTES.md allows.
fn Season.note_a_copy_spared(edit self) {
  if @title.plan(@today).shortfalls.any(it => it.on_the_day > 0) { @promised.clear() }
}

fn Season.check_instruction(self, item: Size) {
  place = @title.items[item].place
  unserved = @line.first_where(reader => @title.item_offered_to(reader) is none)
  if place.offer() is some(offer) {
    // Nobody who joined earlier is still without a copy, if this one is for a full loan.
    if offer.due is none and unserved is some(first) {
      expect @line.find(first) is some(at) and @line[..at].has(offer.reader)
    }
  } else if model.full_loan_fits(self, item) {
    // A loan would fit, so the copy isn't held, and nobody is left waiting for it.
    expect place is not :at_branch(_, :club(_)) and unserved is none
  } else if place is :at_branch(branch, _) {
    expect model.short_offer(self, item, branch, @shelved()) is none
  }
}

// Checks what a check-in at this branch has just done about a short loan.
fn Season.check_short_offer(edit self, item: Size, branch: Str, was: Season) {
  place = copy @title.items[item].place
  stuck = if was.title.items[item].place.offer() is none { was.shelved() } else { [] }
  if model.can_grant(was, :full_loan(item), stuck) {
    expect place.offer()?.due is none
  } else if model.can_serve_clubs(was) {
    expect place.offer() == model.short_offer(was, item, branch, stuck)
  }

  // Even while a club is short, it's at its reader's branch, and suits nobody who's passed over.
  offer = place.offer() else return
  due = offer.due else return
  waiter = copy @waiter(offer.reader)
  expect place.branch() == waiter.branch and model.suits(self, waiter, branch, due)
  for ahead in @title.waiting.filter(it => it.ticket < waiter.ticket) {
    expect @title.item_offered_to(ahead.reader) is not none
      or not model.suits(self, ahead, branch, due)
  }

  @asked[offer.reader] = waiter.min_days else panic("a short loan suits them")
}

// Follows a branch's list, as its staff would, until nothing is left on it.
fn Season.clear_tasks(edit self, branch: Str) {
  for _ in 0..20 {
    @catch_up()
    pulls = pull_list.pulls_at(branch, @title, @today)
    if pulls.is_empty() {
      @check_no_short_offer_is_left(branch)
      return @check_van_can_leave(branch)
    }

    for pull in pulls { @scan(pull.item, branch) }
  }

  panic("the tasks never end")
}

fn Season.check_no_short_offer_is_left(self, branch: Str) {
  if not @has_short_loans { return }
  for item in @shelved().filter(at => @title.items[at].place.branch() == branch) {
    var scanned = copy @title
    scanned.check_in(item, branch, @today)
    expect scanned.items[item].place.offer()?.due is none
  }
}

// No club needs this branch to look again, whichever others have done their tasks already.
fn Season.check_van_can_leave(self, branch: Str) {
  if model.can_serve_after_tasks(self, branches) { return }
  for done in model.subsets(branches) {
    if model.can_serve_after_tasks(self, done) {
      expect model.can_serve_after_tasks(self, done + [branch])
    }
  }
}

// Does every branch's tasks together.
fn Season.pull_shelves(edit self) {
  @catch_up()
  var pulled = copy @title
  for item in pull_list.check_in_shelves(edit pulled, @today) {
    @scan(item, @title.items[item].place.branch())
  }
}

// Once the tasks are done, no copy that they left on a shelf is idle either.
fn Season.check_shelves(self) {
  var done = copy self
  done.pull_shelves()
  for item in 0..done.title.items.size {
    place = done.title.items[item].place
    if place is :at_branch(_, _) and place.offer() is none { done.check_instruction(item) }
  }
}

// A club may come on any of its days or not at all, but its copies have to be there on the first.
fn Season.serve_clubs(edit self, all_come: Bool) {
  @catch_up()

  // Which copy each club gets can move an expected date, and the forecast has them come in turn.
  var order = List.filled_by(@title.reservations.size, at => Size(at))
  if all_come { order.sort_by(at => @title.reservations[at].first_day) }
  for at in order {
    var served = copy @title
    for item in 0..served.items.size {
      _ = served.lend_to_club(item, at, @today) catch _ { continue }
    }

    club = copy served.reservations[at]
    expect club.collect_by(@today) == @told.get(club.id)
    is_promised = @is_orderly and @promised.has(club.id) and club.first_day == @today.day
    if is_promised { expect club.collected == club.copies }
    if all_come or @rng.below(2) == 0 { @title = served }
  }
}

fn Season.check_forecast(edit self) {
  @catch_up()
  expected = forecast.expected_loans(@title, @today)
  expect expected.all((_, loan) => loan.day >= @today.day)
  if @is_orderly { expect @line.all(reader => expected.has(reader)) }
  expect @punctual_future() == expected
}

// Returns the loan that each reader really gets, if everyone is punctual from now on and
// nobody new asks for anything. Unlike the forecast, this lives through every day.
fn Season.punctual_future(self) -> Map<Text, ExpectedLoan> {
  var future = copy self, borrowed = Map<Text, ExpectedLoan>()
  future.is_orderly = false  // A club may be short already.
  for day in @today.day..@today.day + 120 {
    if future.line.is_empty() { break }
    future.today.day = day
    loop {
      was = copy future.title
      future.receive_punctual_copies()
      future.serve_readers(edit borrowed)
      future.serve_clubs(all_come: true)
      if future.title == was { break }
    }
  }

  borrowed
}

fn Season.receive_punctual_copies(edit self) {
  for item in 0..@title.items.size {
    match copy @title.items[item].place {
      :in_transit(to, arrives, _) if @today.day == arrives => @scan(item, to)
      :on_loan(loan) if @today.day == loan.due or @today.day == @last_day_to_return(loan) =>
        @scan(item, loan.branch)
      else => {}
    }
  }
}

// Clears the branches' tasks and lends what's set aside, until there's no more of either to do.
fn Season.serve_readers(edit self, edit borrowed: Map<Text, ExpectedLoan>) {
  loop {
    @pull_shelves()
    served = borrowed.size
    for item in 0..@title.items.size {
      :at_branch(_, :reader(offer)) = copy @title.items[item].place else continue
      @lend(item, offer.reader)
      :on_loan(loan) = @title.items[item].place else panic("the copy was set aside for them")
      borrowed[offer.reader] = ExpectedLoan { day: @today.day, due: loan.due }
    }

    if borrowed.size == served { return }
  }
}
