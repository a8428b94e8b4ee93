// Plays seasons of random library life, and hands each step to checks.tests.
import random
import ../calendar { Day, Policy, SomeDays, Today }
import ../forecast { ExpectedLoan }
import ../pull_list
import ../title { Refusal, Reservation, Title }
import ./checks { Answer }
import ./model
import ./season { branches, Season }

test "in an orderly season, every confirmed club has all of its copies on its first day" (
  seed: u64,
) {
  play_season(seed, is_orderly: true)
}

test "the other rules hold even if copies are lost and tasks are neglected" (seed: u64) {
  play_season(seed, is_orderly: false)
}

// In a long season, a club's last day to ship seldom finds its copies still on other shelves.
test "on a club's last day to ship, its copies leave whatever order things happen in" (seed: u64) {
  var rng = random.new(seed)
  for round in 0..60 {
    var season = new_season(u64(rng.below(1 << 60)), is_orderly: true, has_short_loans: round >= 30)
    season.crowd_tomorrows_van()
    for day in 1..=1 + season.today.policy.transfer_days {
      season.today.day = day
      season.play_day()
    }
  }
}

// A loss may leave any club short, but it's no excuse for one that's confirmed afterward.
test "a club that's confirmed while another is short has all of its copies on its first day" (
  seed: u64,
) {
  var rng = random.new(seed)
  for round in 0..45 {
    var season = new_season(u64(rng.below(1 << 60)), is_orderly: true, has_short_loans: round >= 30)
    for day in 0..40 {
      season.today.day = day
      if day % 10 == 0 { season.lose_a_needed_copy() }
      season.play_day()
    }
  }
}

fn any_policy(edit rng: random.Rng, has_short_loans: Bool) -> Policy {
  Policy {
    loan_days: 1 + rng.below(if has_short_loans { 14 } else { 5 }),
    late_days: rng.below(3),
    transfer_days: 1 + rng.below(3),
    pickup_days: rng.below(4),
  }
}

fn new_season(seed: u64, is_orderly: Bool, has_short_loans: Bool) -> Season {
  var rng = random.new(seed), title = Title("Emma", "Austen")
  policy = any_policy(edit rng, has_short_loans)
  for at in 0..1 + rng.below(5) { _ = title.add_item("c{at}", branches[rng.below(3)]) }
  Season { rng, title, today: Today { day: 0, policy }, is_orderly, has_short_loans }
}

fn play_season(seed: u64, is_orderly: Bool) {
  var season = new_season(seed, is_orderly, has_short_loans: each(false, true))
  for day in 0..80 {
    season.today.day = day
    season.play_day()
    if is_orderly { checks.no_club_is_excused(season) }
    if day % 8 == 0 {
      season.catch_up()
      checks.expected_dates(season, season.punctual_future())
    }
  }
}

// Once today's tasks are done, confirms clubs whose last day to ship is tomorrow, and lets readers
// have what they can.
fn Season.crowd_tomorrows_van(edit self) {
  @add_copy()
  for _ in 0..3 { @reserve_for(@today.day + 1 + @today.policy.transfer_days) }
  if @has_short_loans {
    @reserve()
    for reader in ["r0", "r1"] { @join(reader) }
  }

  for _ in 0..4 { @serve_someone() }
  for item in 0..@title.items.size {
    if @title.items[item].place is :at_branch(branch, _) and @rng.below(4) == 0 {
      @scan(item, branch)
    }
  }

  @receive_copies()
  @serve_clubs(all_come: false)
}

// Lends and reserves what it can, so that a loss is likely to be felt.
fn Season.lose_a_needed_copy(edit self) {
  @add_copy()
  for item in 0..@title.items.size {
    @catch_up()
    @reserve()
    @lend(item, @title.items[item].place.offer()?.reader else "r0")
  }

  item = @title.plan(@today).bookings.first()?.item else return
  @title.remove_item(item)
  @promised.clear()
  @catch_up()
  for _ in 0..4 { @reserve() }
}

type Errand = tasks(branch: Text) | returns | new_copy | request | more_time | clubs

// Each branch does its tasks once, at any point in the day.
fn Season.play_day(edit self) {
  if @rng.below(12) == 0 { @change_policy() }
  is_staffed = @is_orderly or @rng.below(3) == 0
  var errands: List<Errand> = [:returns]
  if @rng.below(30) == 0 { errands.push(:new_copy) }
  errands.grow_by(@rng.below(5), :request)
  if @rng.below(3) == 0 { errands.push(:more_time) }
  if is_staffed {
    errands += branches.map(branch => Errand.tasks(branch)) + [Errand.clubs]
  }

  @rng.shuffle(edit errands)
  for errand in errands { @run(errand) }
  if not @is_orderly { checks.quiet_days(self) }
  if is_staffed {
    @serve_clubs(all_come: false)  // One may have been confirmed for today.
    var pulled = copy self
    pulled.pull_shelves()
    checks.no_copy_is_idle(pulled)
  }
}

fn Season.run(edit self, errand: Errand) {
  match errand {
    :tasks(branch) => @clear_tasks(branch)
    :returns => @receive_copies()
    :new_copy => @add_copy()
    :request => @serve_someone()
    :more_time => @extend()
    :clubs => {
      @receive_copies()  // A copy may arrive on its club's first day.
      @serve_clubs(all_come: false)
    }
  }
}

fn Season.catch_up(edit self) {
  was = copy @title
  @title.catch_up(@today)
  @line.retain(reader => @title.find_waiter(reader) is not none)
  checks.catching_up(was, self)
}

fn Season.any_branch(edit self) -> Text { branches[@rng.below(3)] }

// A new policy is never refused. In an orderly season the manager looks first, and keeps the old
// one if the new one would leave a club short or put a loan past its margin.
fn Season.change_policy(edit self) {
  was = @today.policy
  @today.policy = any_policy(edit @rng, @has_short_loans)
  is_past_margin = @title.items.any(item => {
    item.place is :on_loan(loan) and @today.day > @last_day_to_return(loan)
  })

  if @is_orderly and (is_past_margin or not model.can_serve_clubs(self)) { @today.policy = was }
}

fn Season.add_copy(edit self) {
  if @title.items.size >= 6 { return }  // The slow model tries every copy for every seat.
  @catch_up()
  branch = @any_branch()
  @scan(@title.add_item("added on {@today.day}", branch), branch)
}

fn Season.receive_copies(edit self) {
  for item in 0..@title.items.size {
    is_delayed = not @is_orderly and @rng.below(2) == 0
    match copy @title.items[item].place {
      :in_transit(to, arrives, _) if @today.day >= arrives and not is_delayed => @scan(item, to)
      :in_transit(to, arrives, _) if @today.day < arrives and @rng.below(4) == 0 =>
        @receive_early(item, to)
      :on_loan(loan) => {
        is_last_day = @today.day >= @last_day_to_return(loan)
        if (is_last_day and not is_delayed) or @rng.below(12) == 0 { @scan(item, @any_branch()) }
      }
      else => {}
    }
  }
}

// An early van may be in time for a club that was short. That one then gets a copy that a later one
// was counting on, and no spare was shipped in case it did.
fn Season.receive_early(edit self, item: Size, branch: Str) {
  @catch_up()
  before = @title.plan(@today).shortfalls
  @scan(item, branch)
  after = @title.plan(@today).shortfalls
  for at, helped in @title.reservations {
    if not before[at].exceeds(after[at]) { continue }
    for later in @title.reservations.filter(club => club.first_day > helped.first_day) {
      @promised.retain(id => id != later.id)
    }
  }
}

fn Season.serve_someone(edit self) {
  @catch_up()
  (item, reader) = (@rng.below(@title.items.size), "r{@rng.below(6)}")
  match @rng.below(12) {
    0..=2 => @reserve()
    3..=4 => @join(reader)
    5..=7 => @lend(item, @title.items[item].place.offer()?.reader else reader)
    8..=9 => @renew(item)
    10 => if @rng.below(3) == 0 and not @title.reservations.is_empty() {
      @title.cancel(0)
    } else {
      @title.leave(reader)
    }
    else => if not @is_orderly and @title.items.size > 1 and @rng.below(4) == 0 {
      @title.remove_item(item)
    }
  }
}

fn Season.join(edit self, reader: Str) {
  @title.join(reader, @any_branch(), @any_min_days())
  @line.push_unique(reader)
}

fn Season.any_min_days(edit self) -> SomeDays? {
  if @has_short_loans and @rng.below(4) > 0 { some(1 + @rng.below(6)) } else { none }
}

fn Season.reserve(edit self) {
  @reserve_for(@today.day + @rng.below(if @rng.below(3) == 0 { 4 } else { 20 }))
}

fn Season.reserve_for(edit self, first_day: Day) {
  if @title.reservations.size >= 4 { return }
  @clubs += 1
  wanted = Reservation {
    id: "club{@clubs}",
    leader: "lee",
    club: "Owls",
    branch: @any_branch(),
    copies: 1 + @rng.below(3),
    first_day,
    last_day: first_day + @rng.below(6),
  }

  was = copy self
  is_confirmed = {
    @title.reserve(wanted, @today)
    true
  } catch _ {
    false
  }

  checks.reservation(was, self, wanted, is_confirmed)
  if not is_confirmed { return }
  @promised.push(wanted.id)
  @told[wanted.id] = @last_day_to_collect(wanted)
}

fn Season.lend(edit self, item: Size, take reader: Text) {
  (was, min_days) = (copy self, @any_min_days())
  answer: Answer = {
    Answer.due(@title.lend(item, reader, @today, min_days).due)
  } catch refusal {
    Answer.refused(refusal)
  }

  checks.loan(was, item, reader, min_days, answer)
  if answer is :due(_) and was.title.items[item].place.offer() is none { @note_a_copy_spared() }
}

fn Season.renew(edit self, item: Size) {
  was = copy self
  refusal: Refusal? = {
    _ = @title.renew(item, @today)
    none
  } catch refusal {
    some(refusal)
  }

  checks.renewal(was, item, refusal)
}

// Asks for more time, mostly for a copy that's set aside.
fn Season.extend(edit self) {
  @catch_up()
  first = @rng.below(@title.items.size)
  item = first + (@title.items[first..].find_where(it => it.place.offer() is not none) else 0)
  days = 1 + @rng.below(if @rng.below(3) == 0 { 14 } else { 3 })
  was = copy self
  refusal: Refusal? = {
    @title.extend(item, days, @today)
    none
  } catch refusal {
    some(refusal)
  }

  checks.extension(was, self, item, days, refusal)
  if refusal is none { @note_day_shown(item) }
}

fn Season.scan(edit self, item: Size, take branch: Text) {
  @catch_up()
  was = copy self
  @title.check_in(item, branch, @today)
  if was.title.items[item].place is :at_branch(_, :reader(_)) { return }
  checks.check_in(was, self, item, branch)

  offer = copy (@title.items[item].place.offer() else return)
  if offer.due is not none {
    @asked[offer.reader] = @waiter(offer.reader).min_days else panic("a short loan suits them")
  }

  @note_day_shown(item)
  @note_a_copy_spared()
}

fn Season.note_day_shown(edit self, item: Size) {
  offer = @title.items[item].place.offer() else return
  ticket = @waiter(offer.reader).ticket
  @last_days[ticket] = max(offer.collect_by, @last_days.get(ticket) else 0)
}

// A copy has to circulate if a loan fits, even while a club is short. That club may then get a copy
// that a later one was left to count on, as NOTES.md allows.
fn Season.note_a_copy_spared(edit self) {
  if @title.plan(@today).shortfalls.any(it => it.on_the_day > 0) { @promised.clear() }
}

// Follows a branch's list, as its staff would, until nothing is left on it.
fn Season.clear_tasks(edit self, branch: Str) {
  for _ in 0..20 {
    @catch_up()
    pulls = pull_list.pulls_at(branch, @title, @today)
    if pulls.is_empty() { return checks.finished_tasks(self, branch) }
    for pull in pulls { @scan(pull.item, branch) }
  }

  panic("the tasks never end")
}

// Does every branch's tasks together.
fn Season.pull_shelves(edit self) {
  @catch_up()
  var pulled = copy @title
  for item in pull_list.check_in_shelves(edit pulled, @today) {
    @scan(item, @title.items[item].place.branch())
  }
}

// A club may come on any of its days or not at all, but its copies have to be there on the first.
fn Season.serve_clubs(edit self, all_come: Bool) {
  @catch_up()

  // Which copy each club gets can move an expected date, and the forecast has them come in turn.
  var order = List.filled_by(@title.reservations.size, at => Size(at))
  if all_come { order.sort_by(at => @title.reservations[at].first_day) }
  for at in order {
    var served = copy @title
    for item in 0..served.items.size {
      _ = served.lend_to_club(item, at, @today) catch _ { continue }
    }

    checks.collection(self, served.reservations[at])
    if all_come or @rng.below(2) == 0 { @title = served }
  }
}

// Returns the loan that each reader really gets, if everyone is punctual from now on and
// nobody new asks for anything. Unlike the forecast, this lives through every day.
fn Season.punctual_future(self) -> Map<Text, ExpectedLoan> {
  var future = copy self, borrowed = Map<Text, ExpectedLoan>()
  future.is_orderly = false  // A club may be short already.
  for day in @today.day..@today.day + 120 {
    if future.line.is_empty() { break }
    future.today.day = day
    loop {
      was = copy future.title
      future.receive_punctual_copies()
      future.serve_readers(edit borrowed)
      future.serve_clubs(all_come: true)
      if future.title == was { break }
    }
  }

  borrowed
}

fn Season.receive_punctual_copies(edit self) {
  for item in 0..@title.items.size {
    match copy @title.items[item].place {
      :in_transit(to, arrives, _) if @today.day == arrives => @scan(item, to)
      :on_loan(loan) if @today.day == loan.due or @today.day == @last_day_to_return(loan) =>
        @scan(item, loan.branch)
      else => {}
    }
  }
}

// Clears the branches' tasks and lends what's set aside, until there's no more of either to do.
fn Season.serve_readers(edit self, edit borrowed: Map<Text, ExpectedLoan>) {
  loop {
    @pull_shelves()
    served = borrowed.size
    for item in 0..@title.items.size {
      :at_branch(_, :reader(offer)) = copy @title.items[item].place else continue
      @lend(item, offer.reader)
      :on_loan(loan) = @title.items[item].place else panic("the copy was set aside for them")
      borrowed[offer.reader] = ExpectedLoan { day: @today.day, due: loan.due }
    }

    if borrowed.size == served { return }
  }
}
