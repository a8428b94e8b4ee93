// What replies show of a title. These have their own types, so that a field that's added to a
// stored row isn't sent by accident.
import json { Json }
import time { Date }
import server/http
import server/members { Members }
import ./access { Viewer }
import ./calendar { date, Today }
import ./forecast { ExpectedLoan }
import ./planner { Plan }
import ./title { Item, Loan, Place, Purpose, Title }

// A page is short if each of its titles has to be planned.
pub const planned_titles_per_page = 10

pub data Cursor is http.Query { from: Text = "" }

pub data TitleView is Json { id: Text, name: Text, author: Text, copies: Int, waiting: Int }

pub fn title_view(id: Str, title: Title) -> TitleView {
  TitleView {
    id,
    name: title.name,
    author: title.author,
    copies: title.items.size,
    waiting: title.waiting.size,
  }
}

// A title, with one member's own part in it.
pub data MemberView is Json {
  title: TitleView,
  loans: List<LoanView>,
  waiting: WaiterView?,
  reservations: List<ReservationView>,
}

pub fn MemberView.is_empty(self) -> Bool {
  @loans.is_empty() and @waiting is none and @reservations.is_empty()
}

pub fn member_view(
  viewer: Viewer,
  id: Str,
  title: Title,
  members: Members,
  today: Today,
) -> MemberView {
  // It lists only the viewer's own loans and reservations, and leaves none of them out.
  spec own = viewer.own_id()
  claim result.loans.map(loan => loan.barcode)
    == title.items
      .filter(item => item.place is :on_loan(loan) and loan.borrower == own)
      .map(item => item.barcode)
  claim result.reservations.map(club => club.id)
    == title.reservations.filter(club => club.leader == own).map(club => club.id)

  // The place in line that it shows is theirs.
  claim if result.waiting is some(place) { title.waiting.get(place.position - 1)?.reader == own }

  (member, plan) = (viewer.own_id(), title.plan(today))
  var loans = List<LoanView>(), reservations = List<ReservationView>()
  for item in title.items {
    if item.place is :on_loan(loan) and loan.borrower == member {
      loans.push(loan_view(item.barcode, loan))
    }
  }

  for at, reservation in title.reservations {
    if reservation.leader == member {
      reservations.push(reservation_view(id, title, at, plan, today))
    }
  }

  waiting = title.find_waiter(member)
    .map(at => waiter_view(title, at, forecast.expected_loans(title, today), members))
  MemberView { title: title_view(id, title), loans, waiting, reservations }
}

pub data WaiterView is Json {
  position: Int,  // The first is 1.
  reader: Text,
  branch: Text,
  min_days: Int?,
  expected: Date?,  // none if no copy can be counted on
  expected_due: Date?,
  offer: OfferView?,
}

pub data OfferView {
  barcode: Text,
  status: Status,
  branch: Text,
  collect_by: Date,
  due: Date?,  // Only a short offer has one.
}

pub fn waiting_views(title: Title, members: Members, today: Today) -> List<WaiterView> {
  expected = forecast.expected_loans(title, today)
  List.filled_by(title.waiting.size, at => waiter_view(title, at, expected, members))
}

fn waiter_view(
  title: Title,
  at: Size,
  expected: Map<Text, ExpectedLoan>,
  members: Members,
) -> WaiterView {
  waiter = title.waiting[at]
  loan = expected.get(waiter.reader)
  WaiterView {
    position: at + 1,
    reader: name_of(waiter.reader, members),
    branch: waiter.branch,
    min_days: waiter.min_days,
    expected: loan.map(it => date(it.day)),
    expected_due: loan.map(it => date(it.due)),
    offer: offer_view(title, waiter.reader),
  }
}

fn offer_view(title: Title, reader: Str) -> OfferView? {
  Item { barcode, place } = title.items[try title.item_offered_to(reader)]
  offer = try place.offer()
  OfferView {
    barcode,
    status: status_of(place),
    branch: place.branch(),
    collect_by: date(offer.collect_by),
    due: offer.due.map(day => date(day)),
  }
}

pub data ReservationView is Json {
  id: Text,
  title: Text,
  club: Text,
  branch: Text,
  copies: Int,
  first_day: Date,
  collect_by: Date,
  last_day: Date,
  collected: Int,
  at_the_branch: Int,  // Of the copies still to be collected, this many are there now,
  late: Int,           // this many will come after the first day,
  short: Int,          // and this many can't be counted on at all.
}

pub fn reservation_view(
  id: Str,
  title: Title,
  at: Size,
  plan: Plan,
  today: Today,
) -> ReservationView {
  (reservation, shortfall) = (title.reservations[at], plan.shortfalls[at])
  ReservationView {
    id: reservation.id,
    title: id,
    club: reservation.club,
    branch: reservation.branch,
    copies: reservation.copies,
    first_day: date(reservation.first_day),
    collect_by: date(reservation.collect_by(today)),
    last_day: date(reservation.last_day),
    collected: reservation.collected,
    at_the_branch: plan.bookings.count(booking => {
      booking.need == at
        and plan.next_booking(booking.item) == booking
        and title.items[booking.item].place is :at_branch(branch, _)
        and branch == reservation.branch
    }),
    late: shortfall.on_the_day - shortfall.in_the_end,
    short: shortfall.in_the_end,
  }
}

pub data LoanView is Json { barcode: Text, due: Date, reservation: Text? }

pub fn loan_view(barcode: Str, loan: Loan) -> LoanView {
  LoanView { barcode, due: date(loan.due), reservation: loan.reservation }
}

pub type Status = at_branch | in_transit | on_loan

table status_of(place: Place) -> Status {
  :at_branch(_, _)     => :at_branch
  :in_transit(_, _, _) => :in_transit
  :on_loan(_)          => :on_loan
}

// This names readers, so it's only for staff.
pub data CopyView is Json {
  barcode: Text,
  status: Status,
  branch: Text,  // where it is, is going or was lent
  arrives: Date? = none,
  borrower: Text? = none,
  due: Date? = none,  // of a loan, or a short offer
  for_reader: Text? = none,
  collect_by: Date? = none,
  for_reservation: Text? = none,  // the one that it's held, shipped or lent for
  next_club: NextClub? = none,
}

// After `last_loan_day`, the copy only gets a full loan if another can take its place.
pub data NextClub { reservation: Text, club: Text, needed_on: Date, last_loan_day: Date }

pub fn copy_view(title: Title, item: Size, plan: Plan, members: Members, today: Today) -> CopyView {
  Item { barcode, place } = title.items[item]
  var view = CopyView { barcode, status: status_of(place), branch: place.branch() }
  match place {
    :at_branch(_, purpose) => view.show_purpose(purpose, members)
    :in_transit(_, arrives, purpose) => {
      view.arrives = date(arrives)
      view.show_purpose(purpose, members)
    }
    :on_loan(loan) => {
      view.borrower = name_of(loan.borrower, members)
      view.due = date(loan.due)
      view.for_reservation = loan.reservation
    }
  }

  if plan.next_booking(item) is some(booking) {
    reservation = title.reservations[booking.need]
    view.next_club = NextClub {
      reservation: reservation.id,
      club: reservation.club,
      needed_on: date(booking.by),
      last_loan_day: date(today.last_loan_day(booking.by)),
    }
  }

  view
}

fn CopyView.show_purpose(edit self, purpose: Purpose, members: Members) {
  match purpose {
    :anyone | :undecided => {}
    :reader(offer) => {
      @for_reader = name_of(offer.reader, members)
      @collect_by = date(offer.collect_by)
      @due = offer.due.map(day => date(day))
    }
    :club(reservation) => @for_reservation = reservation
  }
}

pub type Action = lend | hold | ship

// What to do with a copy that has just been checked in, and is now to be in this place.
pub fn action_for(place: Place) -> Action {
  match place {
    :at_branch(_, :anyone | :reader(_)) => :lend
    :at_branch(_, :club(_)) => :hold
    :in_transit(_, _, _) => :ship
    :at_branch(_, :undecided) | :on_loan(_) => panic("a check-in decides where a copy goes")
  }
}

fn name_of(member: Str, members: Members) -> Text {
  members.get(member)?.name else panic("accounts are never removed")
}
