// When each waiting reader can expect a copy. This plays the future through with the title's own
// rules, supposing that everyone is punctual and that nobody else joins, renews or reserves.
import ./calendar { Day, Today }
import ./pull_list
import ./title { Loan, Place, Title }

// The day on which a reader can collect a copy, and the day on which that loan is due.
pub data ExpectedLoan { day: Day, due: Day }

// Returns each reader's loan. One is left out if no copy can be counted on to reach them.
pub fn expected_loans(title: Title, today: Today) -> Map<Text, ExpectedLoan> {
  var future = copy title, now = today, expected = Map<Text, ExpectedLoan>()
  while not future.waiting.is_empty() {
    for loan in play_day(edit future, now) {
      expected[loan.borrower] = ExpectedLoan { day: now.day, due: loan.due }
    }

    now.day = next_event(future, now) else break
  }

  expected
}

// Returns the loans that readers are given.
fn play_day(edit title: Title, today: Today) -> List<Loan> {
  title.catch_up(today)
  for item in 0..title.items.size {
    place = copy title.items[item].place
    if turns_up(place, today) == today.day { title.check_in(item, place.branch(), today) }
  }

  // A reader who comes early leaves pickup days unused, which may free another copy.
  var lent = List<Loan>()
  loop {
    title.catch_up(today)
    _ = pull_list.check_in_shelves(edit title, today)
    loans = lend_offers(edit title, today)
    if loans.is_empty() { break }
    lent += loans
  }

  lend_to_clubs(edit title, today)
  lent
}

// Returns the day on which a copy that's away is checked in. One that's overdue is expected as late
// as the policy allows, and after that not at all.
fn turns_up(place: Place, today: Today) -> Day? {
  day = match place {
    :at_branch(_, _) => return none
    :in_transit(_, arrives, _) => arrives
    :on_loan(loan) => if today.day <= loan.due { loan.due } else { loan.back_by(today) }
  }

  if today.day <= day { day } else { none }
}

fn lend_offers(edit title: Title, today: Today) -> List<Loan> {
  var loans = List<Loan>()
  for item in 0..title.items.size {
    :at_branch(_, :reader(offer)) = title.items[item].place else continue
    reader = copy offer.reader
    loan = title.lend(item, reader, today) catch _ { panic("an offer that stands can be taken up") }
    loans.push(loan)
  }

  loans
}

fn lend_to_clubs(edit title: Title, today: Today) {
  for booking in title.plan(today).bookings {
    club = title.reservations[booking.need]
    is_there = title.items[booking.item].place is :at_branch(branch, _) and branch == club.branch
    if not is_there or today.day < club.first_day { continue }
    _ = title.lend_to_club(booking.item, booking.need, today) catch _ {
      panic("a club can collect the copies that are planned for it")
    }
  }
}

// This can be today again, if a club's copies are due on the day that it collects them.
fn next_event(title: Title, today: Today) -> Day? {
  check_ins = title.items.filter_map(item => turns_up(item.place, today))
  first_days = title.reservations.map(reservation => reservation.first_day)

  // Copies on the open shelves are pulled for a club on the day after their last day for a loan.
  has_spare = title.items.any(item => item.place is :at_branch(_, :anyone))
  pulls = first_days.filter(_ => has_spare).map(day => today.last_loan_day(day) + 1)
  (check_ins + (first_days + pulls).filter(day => day > today.day)).min()
}
