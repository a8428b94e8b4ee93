// Which copies to take from the shelves. Time passes and plans change while a copy sits there, so
// the desk can't wait for its next return to be told.
import ./calendar { Today }
import ./title { Place, Title }

// A copy to fetch and check in, with the place that it's expected to be given.
pub data Pull { item: Size, place: Place }

// Returns the copies that one branch has to fetch from its shelves.
pub fn pulls_at(branch: Str, title: Title, today: Today) -> List<Pull> {
  // Any other branch may have done its tasks, so what has to leave today can't be left to them.
  var alone = copy title, pulls = List<Pull>()
  for item in 0..title.items.size {
    if not (title.items[item].place is :at_branch(here, _) and here == branch) { continue }
    if not alone.needs_a_van(alone.plan(today), today) { break }
    if changes_place(edit alone, item, today) {
      pulls.push(Pull { item, place: alone.items[item].place })
    }
  }

  // Nor is a short loan. A branch's copies are alike, so if one wouldn't be offered, none would.
  for item in 0..title.items.size {
    if not (title.items[item].place is :at_branch(here, _) and here == branch) { continue }
    if title.items[item].place.offer() is not none or pulls.any(it => it.item == item) { continue }
    if short_borrower(alone, item, today) is none { break }
    alone.check_in(item, branch, today)
    pulls.push(Pull { item, place: alone.items[item].place })
  }

  var together = copy alone
  for item in check_in_shelves(edit together, today) {
    if title.items[item].place.branch() != branch or pulls.any(it => it.item == item) { continue }

    // A list has to run out, so it doesn't start with a task that waits on another branch's.
    if pulls.is_empty() and not changes_place(edit alone, item, today) { continue }
    pulls.push(Pull { item, place: together.items[item].place })
  }

  pulls
}

// Returns the position of the reader who'd be offered a short loan, if the copy were checked in.
fn short_borrower(title: Title, item: Size, today: Today) -> Size? {
  if title.waiting.all(waiter => waiter.min_days is none) { return none }
  offer = try title.offer_if_checked_in(item, today)
  if offer.due is none { none } else { title.find_waiter(offer.reader) }
}

// Checks in a copy from its shelf.
fn changes_place(edit title: Title, item: Size, today: Today) -> Bool {
  was = copy title.items[item].place
  title.check_in(item, was.branch(), today)
  title.items[item].place != was
}

// Checks in each copy that's at a branch, and returns those that this gave a new place.
pub fn check_in_shelves(edit title: Title, today: Today) -> List<Size> {
  var moved = List<Size>()
  loop {
    latest = check_in_each(edit title, today)
    moved.retain(item => not latest.has(item))
    moved.extend(latest)

    // On a last day to ship, a copy that was held may be free now that another is on its way.
    if latest.is_empty() or not title.is_last_day_to_ship(today) { return moved }
  }
}

fn check_in_each(edit title: Title, today: Today) -> List<Size> {
  var moved = List<Size>(), unchanged = List<Situation>(), plan = title.plan(today)
  var left = List.filled_by(title.items.size, item => Size(item))
  left.retain(item => title.items[item].place is :at_branch(_, _))
  var next_reader = title.next_in_line()
  while not left.is_empty() {
    at = nearest_to(next_reader, title, left) else 0
    item = left.remove(at)
    situation = Situation {
      place: title.items[item].place,
      next_club: plan.next_booking(item)?.need,
    }

    if unchanged.has(situation) { continue }

    // A short offer may pass the next reader over, and then it's its own reader's branch to ask.
    if next_reader is some(next)
        and short_borrower(title, item, today) is some(later)
        and later > next {
      next_reader = later
      left.insert(at, item)
      continue
    }

    if not changes_place(edit title, item, today) {
      unchanged.push(situation)
    } else {
      moved.push(item)
      plan = title.plan(today)
      next_reader = title.next_in_line()
    }
  }

  moved
}

// Copies in the same situation get the same answer, so only one of them has to be tried.
data Situation { place: Place, next_club: Size? }

// Returns a position in `items`, so that a reader's own branch is asked before a copy is shipped.
fn nearest_to(reader: Size?, title: Title, items: [Size]) -> Size? {
  waiter = title.waiting[try reader]
  items.find_where(item => title.items[item].place.branch() == waiter.branch)
}
