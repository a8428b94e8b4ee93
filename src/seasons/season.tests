// A season is some weeks of random life for one title. play.tests lives through it, checks.tests
// judges each step, and model.tests works out the slow way what the answers should be.
import random
import ../calendar { Day, SomeDays, Today }
import ../title { Loan, Reservation, Title, Waiter }

pub const branches: List<Text> = ["north", "south", "west"]

pub data Season {
  rng: random.Rng,
  title: Title,
  today: Today,
  is_orderly: Bool,  // No copy is later than its margin, and the staff do their tasks.
  line: List<Text> = [],  // the readers in the order that they joined
  promised: List<Text> = [],  // the clubs that have no excuse for going short
  told: Map<Text, Day> = Map(),  // each club's last day to collect, as it was confirmed
  asked: Map<Text, SomeDays> = Map(),  // each reader's `min_days`, as of their last short offer
  last_days: Map<Int, Day> = Map(),  // by ticket, the latest `collect_by` that any offer has shown
  has_short_loans: Bool = false,  // Full loans are longer, and most readers accept less.
  clubs: Int = 0,
}

pub fn Season.waiter(self, reader: Str) -> Waiter {
  @title.waiting.first_where(it => it.reader == reader) else panic("they're waiting")
}

// The copies that are at a branch, and not set aside.
pub fn Season.shelved(self) -> List<Size> {
  var items = List<Size>()
  for at, item in @title.items {
    if item.place is :at_branch(_, _) and item.place.offer() is none { items.push(at) }
  }

  items
}

// The last day on which a loan is within its margin.
pub fn Season.last_day_to_return(self, loan: Loan) -> Day {
  late_days = @today.policy.late_days
  loan.due + if loan.reservation is none { late_days } else { max(late_days, 1) }
}

pub fn Season.last_day_to_collect(self, club: Reservation) -> Day {
  @told.get(club.id) else min(club.first_day + @today.policy.pickup_days, club.last_day)
}
