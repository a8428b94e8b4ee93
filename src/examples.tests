// What the tests of titles build their examples from.
import ./calendar { Day, SomeDays, Today }
import ./title { CopyCount, Offer, Purpose, Reservation, Title }

// A loan is 21 days and may be 7 days late, a transfer takes 3, and a copy waits 7 to be collected.
// So a copy that's lent on day 0 can be counted on for day 31.
pub fn on(day: Day) -> Today { Today { day, policy: calendar.first_policy } }

// Returns a title with a copy at each of these branches.
pub fn stocked(branches: [Str]) -> Title {
  var title = Title("Emma", "Austen")
  for at, branch in branches { _ = title.add_item("c{at}", branch) }
  title
}

// A club at the north branch, whose id is its first day.
pub fn club(copies: CopyCount, first_day: Day, last_day: Day) -> Reservation {
  Reservation {
    id: "{first_day}",
    leader: "lee",
    club: "Owls",
    branch: "north",
    copies,
    first_day,
    last_day,
  }
}

pub fn offer(reader: Str, collect_by: Day, is_costly_to_miss: Bool = true) -> Purpose {
  :reader(Offer { reader, collect_by, is_costly_to_miss })
}

pub fn short_offer(
  reader: Str,
  collect_by: Day,
  due: Day,
  min_days: SomeDays = 7,
  is_costly_to_miss: Bool = true,
) -> Purpose {
  :reader(Offer { reader, collect_by, is_costly_to_miss, due, min_days })
}
