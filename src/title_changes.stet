// What a change may do to a title, for the store's rules. These only compare its records before and
// after. They call none of its methods, so that a mistake in one of those isn't also made here.
//
// Any change first catches up with the date, so each of these allows for what that may have ended.
import ./calendar { Day }
import ./title { Loan, Offer, Place, Title, Waiter }

// Returns whether the title and its copies are as they were, except that this member's own loans
// may be longer, and offers may have ended.
pub fn only_renews(member: Str, was: Title, now: Title, day: Day) -> Bool {
  if was.name != now.name or was.author != now.author { return false }

  // Whether a club really needs a reader's copy takes a plan to tell, so it isn't checked here.
  may_take_back = not was.reservations.is_empty()
  was.items.size == now.items.size and every at in 0..was.items.size {
    (old_item, item) = (was.items[at], now.items[at])
    old_item.barcode == item.barcode
      and (item.place == old_item.place
        or is_renewed(member, old_item.place, item.place)
        or is_released(member, old_item.place, item.place, day, may_take_back))
  }
}

fn is_renewed(member: Str, was: Place, now: Place) -> Bool {
  (:on_loan(old_loan), :on_loan(loan)) = (was, now) else return false
  loan == Loan { borrower: member, branch: old_loan.branch, due: loan.due }
    and old_loan.borrower == member
    and old_loan.reservation is none
    and old_loan.due <= loan.due
}

fn is_released(member: Str, was: Place, now: Place, day: Day, may_take_back: Bool) -> Bool {
  match was {
    :at_branch(branch, :reader(offer)) => now == :at_branch(branch, :undecided)
      and (offer.reader == member or day > offer.collect_by or may_take_back)
    :in_transit(to, arrives, :reader(offer)) => now == :in_transit(to, arrives, :undecided)
      and (offer.reader == member or day > arrives or may_take_back)
    else => false
  }
}

// Returns whether nobody but this member has joined, left or changed their entry, except for those
// who missed a costly offer at their own branch. They may lose their place, or only their
// `min_days` if it was for a short loan.
pub fn keeps_others_waiting(member: Str, was: Title, now: Title, day: Day) -> Bool {
  var unexplained = copy now.waiting
  unexplained.retain(waiter => waiter.reader != member and not was.waiting.has(waiter))
  for waiter in was.waiting {
    if waiter.reader == member or now.waiting.has(waiter) { continue }
    offer = missed_costly_offer(waiter, was, day) else return false
    if offer.due is none { continue }
    _ = unexplained.remove(unexplained.find(Waiter { ..waiter, min_days: none }) else return false)
  }

  unexplained.is_empty()
}

fn missed_costly_offer(waiter: Waiter, title: Title, day: Day) -> Offer? {
  for item in title.items {
    if item.place is :at_branch(branch, :reader(offer))
        and branch == waiter.branch
        and offer.reader == waiter.reader
        and offer.is_costly_to_miss
        and day > offer.collect_by {
      return offer
    }
  }

  none
}

// Returns whether each reader who has a last day had that same one already.
pub fn gives_no_time(was: Title, now: Title) -> Bool {
  now.waiting.all(waiter => {
    waiter.last_day is none
      or was.waiting.any(it => it.last_day == waiter.last_day and it.reader == waiter.reader)
  })
}

// Returns whether each reader who has a copy set aside is waiting at the same branch as before. One
// who moved could miss that copy for free, and be offered it again.
pub fn moves_nobody_with_an_offer(was: Title, now: Title) -> Bool {
  branches = Map.of(was.waiting, waiter => (copy waiter.reader, copy waiter.branch))
  now.waiting.all(waiter => {
    branches.get(waiter.reader) == waiter.branch
      or now.items.all(item => item.place.offer()?.reader != waiter.reader)
  })
}

// Returns whether each reservation that's new or different is this member's to make, and each
// that's gone was theirs or is over.
pub fn keeps_others_reservations(
  member: Str,
  may_reserve: Bool,
  was: Title,
  now: Title,
  day: Day,
) -> Bool {
  now.reservations.all(
    club => was.reservations.has(club) or (may_reserve and club.leader == member)
  )
    and was.reservations.all(
      club => now.reservations.has(club) or club.leader == member or day > club.last_day
    )
}

// Returns whether the list is in the order of its tickets, and each is its reader's old one or new.
pub fn keeps_order(was: Title, now: Title) -> Bool {
  holders = Map.of(was.waiting, waiter => (waiter.ticket, copy waiter.reader))
  now.waiting.map(waiter => waiter.ticket).is_sorted()
    and now.waiting.all(
      waiter => waiter.ticket >= was.next_ticket or holders.get(waiter.ticket) == waiter.reader
    )
}
