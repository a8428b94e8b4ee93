// The questions that a season asks of the slow model in src/search.tests. None of them uses the
// planner. Those that are `stuck` are copies on a shelf that can only leave tomorrow.
import ../calendar { Day, Policy }
import ../search { ModelClub, ModelItem }
import ../title { Offer, Reservation, Waiter }
import ./season { branches, Season }

pub type Request =
  | full_loan(item: Size)  // from today, or a renewal, which never shortens a loan
  | loan_until(item: Size, due: Day)
  | reservation(Reservation)

// Whether every club can be served as things stand.
pub fn can_serve_clubs(season: Season, stuck: [Size] = []) -> Bool {
  can_serve_with(season, request: none, stuck)
}

// Whether every club could still be served if the request were granted.
pub fn can_grant(season: Season, request: Request, stuck: [Size] = []) -> Bool {
  can_serve_with(season, request, stuck)
}

// A full loan only fits if no other copy has to leave a shelf today.
pub fn full_loan_fits(season: Season, item: Size) -> Bool {
  can_grant(season, :full_loan(item), stuck: season.shelved())
}

// Whether the request could be what leaves a club short, if some of the copies can't leave today.
pub fn could_cost_a_club(season: Season, request: Request) -> Bool {
  if can_grant(season, request, stuck: season.shelved()) { return false }
  subsets(season.shelved())
    .any(stuck => not can_grant(season, request, stuck) and can_serve_clubs(season, stuck))
}

// Whether every club can be served if these branches have done their tasks, and their vans are
// gone.
pub fn can_serve_after_tasks(season: Season, done: [Text]) -> Bool {
  stuck = season.shelved().filter(at => done.has(season.title.items[at].place.branch()))
  can_serve_clubs(season, stuck)
}

// Whether the clubs can still be served if they could before, whichever branches have done their
// tasks.
pub fn is_as_safe_as(now: Season, was: Season) -> Bool {
  can_serve_after_tasks(now, branches)
    or subsets(branches)
      .all(done => can_serve_after_tasks(now, done) or not can_serve_after_tasks(was, done))
}

// The day on which a copy that's at `from` today can be at the reader's own branch.
pub fn reaches(season: Season, waiter: Waiter, from: Str) -> Day {
  season.today.day + if waiter.branch == from { 0 } else { season.today.policy.transfer_days }
}

// The day until which a new offer should last, if its copy is ready on `ready`.
pub fn owed_until(season: Season, waiter: Waiter, ready: Day) -> Day {
  max(ready + season.today.policy.pickup_days, season.last_days.get(waiter.ticket) else 0)
}

// Whether the reader would accept a short loan until `due`, of a copy that's at `from` today.
pub fn suits(season: Season, waiter: Waiter, from: Str, due: Day) -> Bool {
  waiter.min_days is some(days) and due - reaches(season, waiter, from) >= days
}

// The offer to make of a copy at this branch, given that a full loan doesn't fit.
pub fn short_offer(season: Season, item: Size, branch: Str, stuck: [Size]) -> Offer? {
  askers = season.title.waiting.filter(waiter => {
    waiter.min_days is not none and (season.title.item_offered_to(waiter.reader) else item) == item
  })

  if askers.is_empty() { return none }
  due = try short_due(season, item, stuck)
  first = try askers.first_where(waiter => suits(season, waiter, branch, due))
  (ready, min_days) = (reaches(season, first, branch), try first.min_days)
  collect_by = min(owed_until(season, first, ready), due - min_days)
  is_costly_to_miss = collect_by >= ready + season.today.policy.pickup_days
  Offer { reader: first.reader, collect_by, is_costly_to_miss, due, min_days }
}

// Tries every due date that's sooner than a full loan's, from the latest.
pub fn short_due(season: Season, item: Size, stuck: [Size]) -> Day? {
  today = season.today
  for due in reverse today.day + 1..today.day + today.policy.loan_days {
    if can_grant(season, :loan_until(item, due), stuck) { return due }
  }

  none
}

fn can_serve_with(season: Season, request: Request?, stuck: [Size]) -> Bool {
  var clubs = copy season.title.reservations
  if request is some(:reservation(club)) { clubs.push(club) }
  items = model_items(season, request, stuck)
  search.can_serve(items, model_seats(season, clubs), season.today.policy.transfer_days)
}

// Where and when each copy can be counted on. One that's too late is left out.
fn model_items(season: Season, request: Request?, stuck: [Size]) -> List<ModelItem> {
  Policy { loan_days, late_days, .. } = season.today.policy
  var items = List<ModelItem>()
  for at, item in season.title.items {
    requested_due = due_if_lent(season, at, request)
    (branch, day) = match item.place {
      _ if requested_due is some(due) => (search.anywhere, due + late_days)
      :at_branch(_, :reader(offer)) | :in_transit(_, _, :reader(offer)) =>
        (search.anywhere, (offer.due else (offer.collect_by + loan_days)) + late_days)
      :at_branch(code, _) => (number_of(code), season.today.day)
      :in_transit(code, arrives, _) => (number_of(code), arrives)
      :on_loan(loan) => (search.anywhere, season.last_day_to_return(loan))
    }

    misses_van = requested_due is none and stuck.has(at)
    if day >= season.today.day { items.push(ModelItem { branch, day, misses_van }) }
  }

  items
}

// Returns none unless the request is for a loan of this copy.
fn due_if_lent(season: Season, item: Size, request: Request?) -> Day? {
  full = season.today.day + season.today.policy.loan_days
  match try request {
    :loan_until(lent, due) if lent == item => due
    :full_loan(lent) if lent == item => if season.title.items[item].place is :on_loan(loan) {
      max(loan.due, full)
    } else {
      full
    }
    else => none
  }
}

// One seat for each copy that a club may yet collect, with the earliest first.
fn model_seats(season: Season, clubs: [Reservation]) -> List<ModelClub> {
  var seats = List<ModelClub>()
  for club in clubs {
    if season.today.day > season.last_day_to_collect(club) { continue }
    day = max(club.first_day, season.today.day)
    back = club.last_day + max(season.today.policy.late_days, 1)
    seat = ModelClub { branch: number_of(club.branch), day, back }
    seats.grow_by(club.copies - club.collected, seat)
  }

  seats.sorted_by(seat => seat.day)
}

fn number_of(branch: Str) -> Int { branches.find(branch) else panic("that's a branch") }

pub fn subsets<T: Copy>(items: [T]) -> List<List<T>> {
  var all: List<List<T>> = [[]]
  for item in items { all += all.map(some_items => some_items + [item]) }
  all
}
