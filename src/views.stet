// What replies show of a title. These have their own types, so that a field that's added to a
// stored row isn't sent by accident.
import json { Json }
import time { Date }
import server/members { Members }
import ./calendar { date, Today }
import ./planner { Plan }
import ./title { Loan, Place, Purpose, Title }

pub data TitleView is Json { id: Text, name: Text, author: Text, copies: Int }

pub fn title_view(id: Str, title: Title) -> TitleView {
  TitleView { id, name: title.name, author: title.author, copies: title.items.size }
}

pub data ReservationView is Json {
  id: Text,
  title: Text,
  club: Text,
  branch: Text,
  copies: Int,
  first_day: Date,
  collect_by: Date,
  last_day: Date,
  collected: Int,
  at_the_branch: Int,  // Of the copies still to be collected, this many are there now,
  late: Int,           // this many will come after the first day,
  short: Int,          // and this many can't be counted on at all.
}

pub fn reservation_view(
  id: Str,
  title: Title,
  at: Size,
  plan: Plan,
  today: Today,
) -> ReservationView {
  (reservation, shortfall) = (title.reservations[at], plan.shortfalls[at])
  ReservationView {
    id: reservation.id,
    title: id,
    club: reservation.club,
    branch: reservation.branch,
    copies: reservation.copies,
    first_day: date(reservation.first_day),
    collect_by: date(reservation.collect_by(today)),
    last_day: date(reservation.last_day),
    collected: reservation.collected,
    at_the_branch: plan.bookings.count(booking => {
      booking.need == at
        and plan.next_booking(booking.item) == booking
        and title.items[booking.item].place is :at_branch(branch, _)
        and branch == reservation.branch
    }),
    late: shortfall.on_the_day - shortfall.in_the_end,
    short: shortfall.in_the_end,
  }
}

pub data LoanView is Json { barcode: Text, due: Date, reservation: Text? }

pub fn loan_view(barcode: Str, loan: Loan) -> LoanView {
  LoanView { barcode, due: date(loan.due), reservation: loan.reservation }
}

pub type Status = at_branch | in_transit | on_loan

// This names readers, so it's only for staff.
pub data CopyView is Json {
  barcode: Text,
  status: Status,
  branch: Text,  // where it is, is going or was lent
  arrives: Date? = none,
  borrower: Text? = none,
  due: Date? = none,
  for_reader: Text? = none,
  collect_by: Date? = none,
  for_reservation: Text? = none,  // the one that it's held, shipped or lent for
  next_club: NextClub? = none,
}

// After `last_loan_day`, the copy is only lent if another can take its place.
pub data NextClub { reservation: Text, club: Text, needed_on: Date, last_loan_day: Date }

pub fn copy_view(title: Title, item: Size, plan: Plan, members: Members, today: Today) -> CopyView {
  barcode = title.items[item].barcode
  var view = match title.items[item].place {
    :at_branch(branch, purpose) =>
      CopyView { barcode, status: :at_branch, branch }.with_purpose(purpose, members)
    :in_transit(branch, arrives, purpose) => CopyView {
      barcode,
      status: :in_transit,
      branch,
      arrives: date(arrives),
    }.with_purpose(purpose, members)
    :on_loan(loan) => CopyView {
      barcode,
      status: :on_loan,
      branch: loan.branch,
      borrower: name_of(loan.borrower, members),
      due: date(loan.due),
      for_reservation: loan.reservation,
    }
  }

  if plan.next_booking(item) is some(booking) {
    reservation = title.reservations[booking.need]
    view.next_club = NextClub {
      reservation: reservation.id,
      club: reservation.club,
      needed_on: date(booking.by),
      last_loan_day: date(today.last_loan_day(booking.by)),
    }
  }

  view
}

fn CopyView.with_purpose(take self, purpose: Purpose, members: Members) -> CopyView {
  match purpose {
    :anyone | :undecided => self
    :reader(offer) => CopyView {
      ..self,
      for_reader: name_of(offer.reader, members),
      collect_by: date(offer.collect_by),
    }
    :club(reservation) => CopyView { ..self, for_reservation: reservation }
  }
}

pub type Action = lend | hold | ship

// What to do with a copy that has just been checked in, and is now to be in this place.
pub fn action_for(place: Place) -> Action {
  match place {
    :at_branch(_, :anyone | :reader(_)) => :lend
    :at_branch(_, :club(_)) => :hold
    :in_transit(_, _, _) => :ship
    :at_branch(_, :undecided) | :on_loan(_) => panic("a check-in decides where a copy goes")
  }
}

fn name_of(member: Str, members: Members) -> Text {
  members.get(member)?.name else panic("accounts are never removed")
}
