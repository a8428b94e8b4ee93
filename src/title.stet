// One title's copies, reservations and waiting list. Only this module's methods can change them,
// and each takes the day as an argument, so none of them touches the clock or the store.
part arrangements
part check_in
part expiry
part extensions
part loans
part offers
part reservations
part short_loans
part sparing
part taking_back
part title_proofs
part vans
part waiting

import server/store
import ./calendar { Day, Days, SomeDays, Today }
import ./planner {
  are_counts, Arrangement, Booking, is_servable, Need, no_club_loses, none_short, Plan, Seat,
  Supply,
}

// Every decision plans the whole title again, and these quotas keep that quick.
pub const max_items = 300
pub const max_reservations = 24
pub const max_waiting = 500

pub type Title {
  pub readonly name: Text,
  pub readonly author: Text,
  pub readonly items: List<Item> = [],
  pub readonly reservations: List<Reservation> = [],  // in the order that they were confirmed
  pub readonly waiting: List<Waiter> = [],            // in the order that they joined
  pub readonly next_ticket: Int = 0,
  caught_up_to: Day? = none,
}
  // Whatever is done to a title, it stays consistent, its waiting list isn't reordered, and no full
  // loan's offer passes anyone over.
  claim every pub method {
    if (old self).is_consistent() {
      @is_consistent() and @keeps_line_of(old self) and @offers_follow(old self)
    }
  }

spec fn Title.is_consistent(self) -> Bool {
  @line_is_in_order() and @has_one_offer_each() and @offer_dates_agree()
}

pub Title is store.Row {
  version = 2

  fn upgrade(take old: TitleV1) -> Title {
    TitleV1 { name, author, items, reservations, waiting, next_ticket, caught_up_to } = take old
    var title = Title { name, author, items, reservations, waiting, next_ticket, caught_up_to }
    for item in 0..title.items.size { title.record_last_day(item) }
    title
  }
}

// A title as earlier releases saved it, when only an extension's date became a reader's `last_day`.
data TitleV1 {
  name: Text,
  author: Text,
  items: List<Item> = [],
  reservations: List<Reservation> = [],
  waiting: List<Waiter> = [],
  next_ticket: Int = 0,
  caught_up_to: Day? = none,
}

pub TitleV1 is store.Row

// One copy of the title.
pub data Item { barcode: Text, place: Place }

pub type Place =
  | at_branch(branch: Text, purpose: Purpose)
  | in_transit(to: Text, arrives: Day, purpose: Purpose)
  | on_loan(Loan)

// Where the copy is, is going or was lent.
pub fn Place.branch(self) -> Str {
  match self {
    :at_branch(branch, _) | :in_transit(branch, _, _) => branch
    :on_loan(loan) => loan.branch
  }
}

// Whom a copy in the library's hands is meant for.
pub type Purpose =
  | anyone
  | reader(Offer)
  | club(reservation: Text)
  | undecided  // The desk has to check it in to find out.

pub type Refusal =
  | too_many_items
  | too_many_reservations
  | bad_dates
  | too_few_copies(available: Int)
  | not_at_a_branch
  | not_on_loan
  | club_loan
  | club_would_be_short
  | wrong_branch
  | not_collection_day
  | all_collected
  | too_many_waiting
  | set_aside
  | readers_ahead
  | not_set_aside
  | too_few_days

pub fn Title.new(name: Str, author: Str) -> Title {
  claim result.is_consistent()

  Title { name, author }
}

pub fn Title.find_item(self, barcode: Str) -> Size? {
  @items.find_where(item => item.barcode == barcode)
}

// Returns the new copy's position.
pub fn Title.add_item(edit self, barcode: Str, branch: Str) -> Size {
  if @items.size >= max_items { fail Refusal.too_many_items }
  @items.push(Item { barcode, place: :at_branch(branch, :undecided) })
  @items.size - 1
}

// A copy that's lost is gone whether or not a club needed it, so this is never refused.
pub fn Title.remove_item(edit self, item: Size) {
  claim self == Title { ..old self, items: (old @items).without(item) }

  _ = @items.remove(item)
}

// A plan's items and needs are positions in `items` and `reservations`.
pub fn Title.plan(self, today: Today) -> Plan {
  // A club is only promised a copy that can be at its branch on a day when it may collect.
  claim every booking in result.bookings {
    @items.get(booking.item) is some(item)
      and @reservations.get(booking.need) is some(club)
      and max(club.first_day, today.day) <= booking.by
      and booking.by <= club.last_chance(today)
      and item.place.can_be_at(club.branch, booking.by, today, :to_leave)
  }

  // Between two clubs, a copy has time to be returned late and to be transferred.
  claim every later, second in result.bookings {
    every first in result.bookings[..later] {
      if first.item == second.item {
        @reservations.get(first.need) is some(club)
          and club.last_day + club_late_days(today) + today.policy.transfer_days <= second.by
      }
    }
  }

  // While a club can collect, each of its copies is collected, promised or shown as short.
  claim result.shortfalls.size == @reservations.size and every at, club in @reservations {
    if today.day <= club.last_chance(today) {
      club.collected + result.bookings.count(it => it.need == at) + result.shortfalls[at].in_the_end
        == club.copies
    }
  }

  claim are_counts(result)

  // A club is short only if no arrangement at all could serve every club.
  claim none_short(result) == @can_serve_clubs(today)

  // If no club is short, no copy comes late.
  claim if none_short(result) {
    every booking in result.bookings {
      @reservations.get(booking.need) is some(club) and booking.by == max(club.first_day, today.day)
    }
  }

  // While a club lacks a copy on its day, any that could be there by then goes to that club, or
  // first to one that's ahead of it.
  claim every at, club in @reservations {
    day = max(club.first_day, today.day)
    every position, item in @items {
      if result.shortfalls[at].on_the_day > 0
          and item.place.can_be_at(club.branch, day, today, :to_leave) {
        any booking in result.bookings {
          booking.item == position and booking.by <= day and @is_no_later(booking.need, at)
        }
      }
    }
  }

  (supplies, needs) = (@supplies(today), @needs(today))
  proof @planner_agrees(supplies, needs, away: none, today, :to_leave)
  planner.plan(supplies, needs, today)
}

fn Title.supplies(self, today: Today, vans: Vans = :to_leave) -> List<Supply> {
  claim result.size == @items.size
    and every at, item in @items { item.place.counts_as(result[at], today, vans) }

  @items.map(item => item.place.supply(today, vans))
}

fn Title.needs(self, today: Today) -> List<Need> {
  claim result.size == @reservations.size
    and every at, club in @reservations { club.asks_for(result[at], today) }

  @reservations.map(reservation => reservation.need(today))
}

// What the planner is told of a copy, which is neither more nor less than can be counted on.
spec fn Place.counts_as(self, supply: Supply, today: Today, vans: Vans) -> Bool {
  match self {
    :at_branch(_, :reader(offer)) | :in_transit(_, _, :reader(offer)) =>
      supply is :out(day) and day == offer.last_due(today) + today.policy.late_days
    :at_branch(branch, _) if first_van(branch, today, vans) > today.day =>
      supply is :left_behind(there) and there == branch
    :at_branch(branch, _) => supply is :at(there, day) and there == branch and day == today.day
    :in_transit(to, arrives, _) if today.day <= arrives =>
      supply is :at(there, day) and there == to and day == arrives
    :on_loan(loan) if today.day <= loan.latest_return(today) =>
      supply is :out(day) and day == loan.latest_return(today)
    :in_transit(_, _, _) | :on_loan(_) => supply is :missing
  }
}

// A copy that's later than the policy allows for isn't counted on until it turns up.
fn Place.supply(self, today: Today, vans: Vans = :to_leave) -> Supply {
  claim @counts_as(result, today, vans)

  if @offer() is some(offer) {
    return :out(today.back_by(offer.due_after(offer.collect_by, today)))
  }

  match self {
    :at_branch(branch, _) if vans.has_left(branch) => :left_behind(branch)
    :at_branch(branch, _) => :at(branch, today.day)
    :in_transit(to, arrives, _) if today.day <= arrives => :at(to, arrives)
    :on_loan(loan) if today.day <= loan.back_by(today) => :out(loan.back_by(today))
    :in_transit(_, _, _) | :on_loan(_) => :missing
  }
}
