import ./calendar { Policy }
import ./examples { club, on, stocked }
import ./title { Reservation }

// Returns the expected days in the order of the waiting list.
fn expected_on(title: Title, day: Day) -> List<Day?> {
  expected = expected_loans(title, on(day))
  title.waiting.map(waiter => expected.get(waiter.reader)?.day)
}

test "each reader waits for the loans ahead of them, and for any transfer" {
  var title = stocked(["north", "north"])
  _ = title.lend(0, "eve", on(0))
  for (reader, branch) in [("ann", "north"), ("bo", "north"), ("cy", "south"), ("di", "north")] {
    title.join(reader, branch)
  }

  expect expected_on(title, 5) == [5, 21, 29, 42]
}

test "a reader whose loan won't fit before a club waits until after it" {
  var title = stocked(["north"])
  title.reserve(club(1, 52, 70), on(0))
  for reader in ["ann", "bo", "cy"] { title.join(reader, "north") }
  expect expected_on(title, 0) == [0, 21, 70]
  expect expected_on(title, 1) == [1, 70, 91]
}

test "an early return brings the dates forward" {
  var title = stocked(["north"])
  _ = title.lend(0, "eve", on(0))
  for reader in ["ann", "bo"] { title.join(reader, "north") }
  expect expected_on(title, 10) == [21, 42]
  title.check_in(0, "north", on(10))
  expect expected_on(title, 10) == [10, 31]
}

test "an overdue copy is expected at the end of its margin, and then not at all" {
  var title = stocked(["north"])
  _ = title.lend(0, "eve", on(0))
  title.join("ann", "north")
  expect expected_on(title, 21) == [21]
  expect expected_on(title, each(22, 28)) == [28]
  expect expected_on(title, 29) == [none]
}

test "a copy that a club has for just one day is expected back that day" {
  var title = stocked(["north"])
  title.reserve(club(1, 10, 10), on(0))
  title.join("ann", "north")
  expect expected_on(title, 0) == [10]
}

test "a spare copy is expected to be shipped to its club in time, so a reader keeps theirs" {
  policy = Policy { loan_days: 1, late_days: 0, transfer_days: 5, pickup_days: 0 }
  today = Today { day: 0, policy }
  var title = stocked(["south", "south"])
  title.reserve(club(1, 8, 20), today)
  title.join("ann", "north")
  title.check_in(0, "south", today)
  expect expected_loans(title, today).get("ann")?.day == 5
}

test "short loans count from when a copy comes back, and from when it reaches its reader" {
  var title = stocked(["north", "north"])
  for item in 0..2 { _ = title.lend(item, "eve", on(0)) }
  title.reserve(club(2, 45, 50), on(0))
  title.join("ann", "north", 15)
  title.join("bo", "south", 11)
  title.join("cy", "north", 14)
  expected = expected_loans(title, on(0))
  expect expected.get("ann") == ExpectedLoan { day: 50, due: 71 }
  expect expected.get("bo") == ExpectedLoan { day: 24, due: 35 }
  expect expected.get("cy") == ExpectedLoan { day: 21, due: 35 }
}

test "an offer is expected to be taken back between two of a day's returns, as the desk would" {
  policy = Policy { loan_days: 1, late_days: 2, transfer_days: 3, pickup_days: 0 }
  var title = stocked(["south", "south", "west", "south", "south"])
  var today = Today { day: 0, policy }
  title.reserve(club(1, 7, 10), today)
  title.reserve(Reservation { ..club(2, 4, 5), branch: "south" }, today)
  for (item, day) in [(0, 0), (2, 1), (1, 2)] { _ = title.lend(item, "eve", Today { day, policy }) }
  title.remove_item(4)
  title.join("ann", "north")

  // The first copy to come back on day 3 goes to south's short club, and north's then needs Ann's.
  today.day = 2
  expect expected_loans(title, today).get("ann")?.day == 6
}

type LoanDay = Int where 0 <= it <= 20
type LoanDays = List<LoanDay> where 1 <= it.size <= 5
type Readers = Int where 0 <= it <= 12

test "with one branch and no clubs, each reader in turn gets the next copy to come back" (
  lent_on: LoanDays,
  readers: Readers,
) {
  var title = stocked(List.filled(lent_on.size, "north"))
  for item, day in lent_on { _ = title.lend(item, "eve", on(day)) }

  var returns = lent_on.map(day => day + 21), turns = List<Day?>()
  for reader in 0..readers {
    title.join("r{reader}", "north")
    returns.sort()
    turns.push(returns[0])
    returns[0] += 21
  }

  expect expected_on(title, 20) == turns
}
