// Which copies to take from the shelves. Time passes and plans change while a copy sits there, so
// the desk can't wait for its next return to be told.
import ./calendar { Today }
import ./planner { Plan }
import ./title { Place, Title }

// A copy to fetch and check in, with the place that it's expected to be given.
pub data Pull { item: Size, place: Place }

// Returns the copies that one branch has to fetch from its shelves.
pub fn pulls_at(branch: Str, title: Title, today: Today) -> List<Pull> {
  shelf = on_shelves(title).filter(item => title.items[item].place.branch() == branch)
  var draft = Draft { shelf, after: copy title }

  // Any other branch may have done its tasks already, so these two can't be left to them.
  draft.add_for_todays_van(today)
  draft.add_for_short_loans(title, today)

  draft.add_share_of_the_rest(today)
  take draft.pulls
}

// One branch's list, as it's drawn up.
type Draft {
  shelf: List<Size>,  // the copies that are at the branch
  pulls: List<Pull> = [],
  after: Title,  // the title once this branch has done its urgent tasks, and no other has done any
}

fn Draft.unlisted(self) -> List<Size> {
  @shelf.filter(item => not @pulls.any(pull => pull.item == item))
}

// Lists copies until no club is waiting for one to leave a shelf today.
fn Draft.add_for_todays_van(edit self, today: Today) {
  for item in @unlisted() {
    if not @after.needs_a_van(@after.plan(today), today) { return }
    if check_in_from_shelf(edit @after, item, today) is :new_place {
      @pulls.push(Pull { item, place: @after.items[item].place })
    }
  }
}

// Lists a copy that isn't set aside for each reader who'd be offered a short loan.
fn Draft.add_for_short_loans(edit self, title: Title, today: Today) {
  for item in @unlisted() {
    if title.items[item].place.offer() is not none { continue }

    // A branch's copies are alike, so if this one wouldn't be offered, none would.
    if short_borrower(@after, item, today) is none { return }
    _ = check_in_from_shelf(edit @after, item, today)
    @pulls.push(Pull { item, place: @after.items[item].place })
  }
}

// Lists the copies here that would get a new place if every branch did its tasks together.
fn Draft.add_share_of_the_rest(edit self, today: Today) {
  var together = copy @after
  unlisted = @unlisted()
  for item in check_in_shelves(edit together, today) {
    if not unlisted.has(item) { continue }

    // A list has to run out, so it doesn't start with a task that waits on another branch's.
    if @pulls.is_empty() and check_in_from_shelf(edit @after, item, today) is :same_place {
      continue
    }

    @pulls.push(Pull { item, place: together.items[item].place })
  }
}

// Returns the copies that are at a branch, whomever they're meant for.
fn on_shelves(title: Title) -> List<Size> {
  var items = List.filled_by(title.items.size, item => Size(item))
  items.retain(item => title.items[item].place is :at_branch(_, _))
  items
}

// Returns the position of the reader who'd be offered a short loan, if the copy were checked in.
fn short_borrower(title: Title, item: Size, today: Today) -> Size? {
  if title.waiting.all(waiter => waiter.min_days is none) { return none }
  offer = try title.offer_if_checked_in(item, today)
  if offer.due is none { none } else { title.find_waiter(offer.reader) }
}

type Outcome = new_place | same_place

fn check_in_from_shelf(edit title: Title, item: Size, today: Today) -> Outcome {
  was = copy title.items[item].place
  title.check_in(item, was.branch(), today)
  if title.items[item].place == was { :same_place } else { :new_place }
}

// Checks in each copy that's at a branch, and returns those that this gave a new place.
pub fn check_in_shelves(edit title: Title, today: Today) -> List<Size> {
  var moved = List<Size>()
  loop {
    latest = check_in_each(edit title, today)
    moved.retain(item => not latest.has(item))
    moved.extend(latest)

    // On a last day to ship, a copy that was held may be free now that another is on its way.
    if latest.is_empty() or not title.is_last_day_to_ship(today) { return moved }
  }
}

// Tries each copy that's at a branch once, and returns those that got a new place.
fn check_in_each(edit title: Title, today: Today) -> List<Size> {
  var round = Round { left: on_shelves(title), plan: title.plan(today) }
  var moved = List<Size>(), reader = title.next_in_line()
  while not round.left.is_empty() {
    choice = round.choose_for(reader, title, today)
    item = round.left.remove(choice.at)
    reader = choice.reader
    situation = choice.new_situation else continue
    match check_in_from_shelf(edit title, item, today) {
      :same_place => round.unchanged.push(situation)
      :new_place => {
        moved.push(item)
        (round.plan, reader) = (title.plan(today), title.next_in_line())
      }
    }
  }

  moved
}

// How far `check_in_each` has got.
type Round {
  left: List<Size>,  // the copies that are yet to be tried
  plan: Plan,
  unchanged: List<Situation> = [],  // those in which a check-in has left a copy as it was
}

// Copies in the same situation get the same answer, so only one of them has to be tried.
data Situation { place: Place, next_club: Size? }

// The copy to try next.
data Choice {
  at: Size,                   // its position in `left`
  reader: Size?,              // whose branch to keep asking, until some copy gets a new place
  new_situation: Situation?,  // none if it's in one of the `unchanged`, and needn't be tried
}

// Chooses the copy that's nearest to a reader. If that would pass them over for a short loan, it
// chooses again for that loan's reader. That goes down the waiting list each time, so it ends.
fn Round.choose_for(self, reader: Size?, title: Title, today: Today) -> Choice {
  decreases title.waiting.size - (reader else 0)
  claim terminates

  at = nearest_to(reader, title, @left) else 0
  item = @left[at]
  situation = Situation {
    place: title.items[item].place,
    next_club: @plan.next_booking(item)?.need,
  }

  if @unchanged.has(situation) { return Choice { at, reader, new_situation: none } }
  if reader is some(first) and short_borrower(title, item, today) is some(later) and later > first {
    // allow(deep-input): it's at most as deep as the waiting list is long, and that has a quota.
    return @choose_for(later, title, today)
  }

  Choice { at, reader, new_situation: situation }
}

// Returns a position in `items`, so that a reader's own branch is asked before a copy is shipped.
fn nearest_to(reader: Size?, title: Title, items: [Size]) -> Size? {
  waiter = title.waiting[try reader]
  items.find_where(item => title.items[item].place.branch() == waiter.branch)
}
