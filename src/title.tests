import random
import ./calendar { Day }
import ./examples { club, offer, on, short_offer, stocked }
import ./planner { Shortfall }

fn Title.shortfalls_on(self, day: Day) -> List<Int> {
  @plan(on(day)).shortfalls.map(shortfall => shortfall.on_the_day)
}

// Earlier releases didn't save a reservation's pickup days.
pub fn as_saved_earlier(take title: Title) -> Title {
  for edit reservation in title.reservations { reservation.pickup_days = none }
  title
}

test "when a copy is lost, the club that starts last goes short" {
  var title = stocked(["north", "north"])
  title.reserve(club(1, 35, 50), on(0))
  title.reserve(club(1, 30, 50), on(0))
  title.remove_item(0)
  expect title.shortfalls_on(0) == [1, 0]
}

test "no spare is held for a later club, in case a short one gets its copy" {
  var title = stocked(["north", "north", "north"])
  title.reserve(club(1, 10, 50), on(0))
  for item in 0..2 { _ = title.lend(item, "ann", on(0)) }
  title.remove_item(2)
  title.reserve(club(1, 31, 50), on(0))
  title.join("bo", "south")

  // It's too late to ship this one to the first club, and the other is counted on for the second.
  expect title.scan(0, "south", 16) == :at_branch("south", offer("bo", 23))
  _ = title.lend(0, "bo", on(16))
  expect title.scan(1, "north", 17) == :at_branch("north", :club("10"))
  expect title.shortfalls_on(17) == [0, 1]
}

test "a short club gets the copy from an early van, even if a later club was counting on it" {
  var title = stocked(["north", "south", "south", "south"])
  title.reserve(club(1, 2, 2), on(0))
  title.reserve(club(1, 20, 30), on(0))
  title.remove_item(0)
  title.items[0].place = :in_transit("north", 3, :club("20"))
  title.reserve(club(1, 4, 10), on(0))
  expect title.shortfalls_on(0) == [1, 0, 0]
  expect title.scan(0, "north", 2) == :at_branch("north", :club("2"))
  expect title.plan(on(2)).shortfalls[2] == Shortfall { on_the_day: 1, in_the_end: 0 }
}

test "a title has quotas of copies and reservations" {
  var title = stocked(List.filled(max_items, "north"))
  expect title.add_item("more", "north") fails :too_many_items
  for day in 0..max_reservations { title.reserve(club(1, day, 40), on(0)) }
  expect title.reserve(club(1, 30, 40), on(0)) fails :too_many_reservations
}

// Checks the copy in, and returns where it's to go.
fn Title.scan(edit self, item: Size, branch: Str, day: Day) -> Place {
  @catch_up(on(day))
  @check_in(item, branch, on(day))
  @items[item].place
}

fn Title.readers(self) -> List<Text> { @waiting.map(waiter => waiter.reader) }

// Day 7 is the last on which to ship a copy to the club, and the one at its branch is out.
fn waiting_for_a_van(others: [Str]) -> Title {
  var title = stocked(["north"] + others)
  title.reserve(club(1, 10, 10), on(0))
  _ = title.lend(0, "ann", on(6))
  title
}

test "a club that's waiting for today's van stops no renewal that it doesn't need" {
  var title = waiting_for_a_van(["south"])
  expect title.renew(0, on(7)).due == 28
}

test "a copy that arrives for a reader isn't taken back for a club that's waiting for a van" {
  var title = waiting_for_a_van(["south", "west"])
  title.join("bo", "south")
  expect title.scan(2, "west", 6) == :in_transit("south", 9, offer("bo", 16))
  expect title.scan(2, "south", 7) == :at_branch("south", offer("bo", 16))
  _ = title.lend(2, "bo", on(7))
}

test "a new club can't take a copy that may be the only one left to catch today's van" {
  var title = waiting_for_a_van(["south", "west"])
  at_south = Reservation { ..club(1, 8, 9), branch: "south" }
  expect title.reserve(at_south, on(7)) fails :too_few_copies(0)

  // Now south has one to ship as well, whatever west has done.
  _ = title.add_item("another", "south")
  title.reserve(at_south, on(7))
}

test "on the last day to ship, a branch keeps the copy that its own club needs" {
  var title = waiting_for_a_van(["south", "west"])
  title.reserve(Reservation { ..club(1, 10, 10), id: "own", branch: "south" }, on(6))
  expect title.scan(1, "south", 7) == :at_branch("south", :club("own"))
  expect title.scan(2, "west", 7) == :in_transit("north", 10, :club("10"))
}

test "a late club's copy is left to another shelf only if tomorrow's van is in time to collect" {
  var title = stocked(["south", "west", "north"])
  title.reserve(club(1, 10, 50), on(0))
  title.remove_item(2)

  // The club can collect until day 17.
  if each(true, false) {
    _ = title.lend(1, "ann", on(13))
  } else {
    expect title.lend(1, "ann", on(14)) fails :club_would_be_short
    expect title.scan(1, "west", 14) == :in_transit("north", 17, :club("10"))
  }
}

test "on the last day to ship, a club that can be on time gets the copy in hand before a late one" {
  var title = stocked(["north", "north", "north"])
  title.reserve(club(1, 28, 31), on(0))
  for item in 0..2 { _ = title.lend(item, "ann", on(0)) }
  title.reserve(Reservation { ..club(1, 31, 50), branch: "south" }, on(0))
  title.remove_item(2)

  // The other copy could serve either club, until it's handed in at the late one's own branch.
  expect title.scan(0, "west", 28) == :in_transit("south", 31, :club("31"))
  expect title.scan(1, "north", 28) == :at_branch("north", :club("28"))
  expect title.shortfalls_on(28) == [0, 0]
}

// The club needs every copy on day 30, so a loan has to be due by day 20.
fn held_for_a_club(branches: [Str]) -> Title {
  var title = stocked(branches)
  title.reserve(club(branches.size, 30, 40), on(0))
  title
}

test "a reader with a short offer is passed over for the next copy" {
  var title = held_for_a_club(["north", "north", "north"])
  for reader in ["ann", "bo"] { title.join(reader, "north", 7) }
  expect title.scan(0, "north", 0) == :at_branch("north", short_offer("ann", 7, 20))
  expect title.scan(1, "north", 0) == :at_branch("north", short_offer("bo", 7, 20))
  expect title.scan(2, "north", 0) == :at_branch("north", :club("30"))
  expect title.lend(0, "bo", on(0)) fails :set_aside
}

test "a full loan suits a reader who asked for more days, and a short one doesn't" {
  var title = stocked(["north"])
  title.reserve(club(1, 31, 40), on(0))
  title.join("ann", "north", each(21, 365))
  (day, purpose) = each((0, offer("ann", 0, is_costly_to_miss: false)), (1, Purpose.club("31")))
  expect title.scan(0, "north", day) == :at_branch("north", purpose)
}

test "joining again leaves a short offer as it is" {
  var title = held_for_a_club(["north"])
  title.join("ann", "north", 7)
  offered = title.scan(0, "north", 0)
  title.join("ann", each("north", "south"), each(none, some(1), some(19)))
  expect title.scan(0, "north", 7) == offered
  expect title.lend(0, "ann", on(7)).due == 20
}

test "a short offer is decided again when its copy arrives" {
  var title = held_for_a_club(["north"])
  title.join("ann", "south")
  title.join("bo", "south", 7)
  expect title.scan(0, "north", 0) == :in_transit("south", 3, short_offer("bo", 10, 20))

  var changed = copy title
  changed.join("ann", "south", 7)
  expect changed.scan(0, "south", 2) == :at_branch("south", short_offer("ann", 9, 20))

  changed = copy title
  changed.join("bo", "south", 18)
  expect changed.scan(0, "south", 3) == :in_transit("north", 6, :club("30"))

  title.cancel(0)
  expect title.scan(0, "south", 3) == :at_branch("south", offer("ann", 10))
}

test "a short offer keeps its due date, even if a full loan has become shorter" {
  var title = held_for_a_club(["north"]), today = on(1)
  title.join("ann", "north", 14)
  _ = title.scan(0, "north", 0)
  today.policy.loan_days = each(1, 365)
  title.catch_up(today)
  expect title.lend(0, "ann", today).due == 20
}

test "the desk's short loan passes only those readers ahead whom the copy wouldn't suit" {
  var title = held_for_a_club(["north"])
  title.join("ann", "south", 16)
  title.join("bo", "north")
  title.join("cy", "north", 7)
  title.join("di", "north", 7)

  // From day 2, there's no time to ship it to Ann.
  expect title.lend(0, "bo", on(1), 7) fails :readers_ahead
  expect title.lend(0, each("di", "eve"), on(2), 7) fails :readers_ahead
  expect title.lend(0, "cy", on(2)) fails :readers_ahead
  reader = each("ann", "bo", "cy")
  expect title.lend(0, reader, on(2), 7).due == 20 and not title.readers().has(reader)
}

test "the desk's short loan is refused for a club before it's refused for the readers ahead" {
  var title = held_for_a_club(["north"])
  title.join("ann", "north", 1)
  (day, min_days): (Day, SomeDays) = each((0, 21), (0, 365), (19, 2), (20, 1), (30, 1))
  expect title.lend(0, "bo", on(day), min_days) fails :club_would_be_short
}

test "the desk's min_days makes no difference to a copy that's set aside, or to a full loan" {
  var title = held_for_a_club(["north"])
  title.join("ann", "north", 7)
  expect title.lend(0, "ann", on(0)) fails :club_would_be_short
  _ = title.scan(0, "north", 0)
  expect title.lend(0, "bo", on(1), 1) fails :set_aside
  expect title.lend(0, "ann", on(1), 365).due == 20

  title = stocked(["north"])
  expect title.lend(0, "ann", on(1), each(1, 365)).due == 22
}

test "the desk's short loan frees the copy that was set aside for its reader" {
  var title = stocked(["north", "north"])
  title.reserve(club(1, 20, 60), on(0))
  title.reserve(club(1, 30, 60), on(0))
  title.join("ann", "north", 7)
  expect title.scan(0, "north", 0) == :at_branch("north", short_offer("ann", 7, 20))
  expect title.lend(1, "ann", on(0), 14).due == 20 and title.shortfalls_on(0) == [0, 0]
}

test "the desk's short loan can't count on a copy leaving another shelf today" {
  var title = stocked(["north", "south"])
  for first_day in [10, 30] { title.reserve(club(1, first_day, 40), on(0)) }
  expect title.lend(0, "ann", on(7), 1) fails :club_would_be_short
  expect title.lend(1, "ann", on(7), 1).due == 20
}

// The seasons' model has no answer while a club is short, so this asks the plan about every due
// date.
test "while a club is short, a short loan is still the longest that leaves none any shorter" (
  seed: u64,
) {
  var rng = random.new(seed)
  branches: List<Text> = ["north", "south"]
  var title = stocked(List.filled_by(6, _ => branches[rng.below(2)]))
  for item in 2..6 {
    if rng.below(2) == 0 { _ = title.lend(item, "eve", on(-rng.below(25))) }
  }

  for _ in 0..4 {
    first_day = rng.below(35)
    wanted = club(1 + rng.below(3), first_day, first_day + rng.below(10))
    title.reserve(Reservation { ..wanted, branch: branches[rng.below(2)] }, on(0)) catch _ {}
  }

  for _ in 0..2 { title.remove_item(1 + rng.below(title.items.size - 1)) }
  (today, branch) = (on(rng.below(5)), copy title.items[0].place.branch())
  title.join("ann", branch, 1)
  plan = title.plan(today)
  dues = List.filled_by(21, days => today.day + days + 1)
  latest = dues.last_where(due => title.can_stay_out(0, due, plan, today, :gone))
  title.check_in(0, branch, today)
  expect title.items[0].place.offer().map(it => it.due_after(today.day, today)) == latest
}

test "a reader gets more time only while a full loan from their last day would leave its margin" {
  var title = stocked(["north"])
  title.reserve(club(1, 43, 50), on(0))
  title.join("ann", "north")
  _ = title.scan(0, "north", 0)
  was = copy title
  expect title.extend(0, 6, on(0)) fails :club_would_be_short
  expect title == was

  title.extend(0, 5, on(0))
  expect title.extend(0, 1, on(0)) fails :club_would_be_short
  title.catch_up(on(12))
  expect title.lend(0, "ann", on(12)).due == 33 and title.shortfalls_on(12) == [0]
}

test "more time for one reader never costs another the copy that's set aside for them" {
  var title = stocked(["north", "north"])
  title.reserve(club(1, 40, 50), on(0))
  for reader in ["ann", "bo"] { title.join(reader, "north") }
  for item in 0..2 { _ = title.scan(item, "north", 0) }
  (first, second) = each((0, 1), (1, 0))
  title.extend(first, 14, on(0))
  expect title.extend(second, 3, on(0)) fails :club_would_be_short
  title.catch_up(on(7))
  expect title.items.all(item => item.place.offer() is not none)
}

test "a club that's short anyway doesn't stop a reader getting more time" {
  var title = stocked(["north", "south"])
  title.reserve(club(1, 1, 1), on(-5))
  title.join("ann", "south")
  expect title.scan(1, "south", 0) == :at_branch("south", offer("ann", 7))
  title.remove_item(0)
  title.catch_up(on(0))
  title.extend(0, 14, on(0))
  expect title.shortfalls_on(0) == [1] and title.items[0].place.offer()?.collect_by == 21
}

test "a short offer keeps its due date, and the days that its reader had asked for" {
  var title = held_for_a_club(["north"])
  title.join("ann", "north", 7)
  _ = title.scan(0, "north", 0)
  title.join("ann", "north", each(none, some(1), some(7), some(19)))
  if each(false, true) { title.cancel(0) }
  expect title.extend(0, each(7, 13, 14), on(0)) fails :too_few_days
  title.extend(0, 6, on(0))
  expect title.scan(0, "north", 13) == :at_branch("north", short_offer("ann", 13, 20))
  expect title.lend(0, "ann", on(13)).due == 20
}

test "a short offer that an earlier release saved gets no more time, and is lent as before" {
  var title = held_for_a_club(["north"])
  title.join("ann", "north", 1)
  saved = Offer { reader: "ann", collect_by: 7, is_costly_to_miss: true, due: 20 }
  title.items[0].place = :at_branch("north", :reader(saved))
  expect title.extend(0, 1, on(0)) fails :too_few_days
  expect title.lend(0, "ann", on(7)).due == 20
}

test "missing a later date for a short offer only clears the reader's min_days" {
  var title = held_for_a_club(["north"])
  title.join("ann", "north", 7)
  _ = title.scan(0, "north", 0)
  title.extend(0, 2, on(7))
  title.catch_up(on(9))
  expect title.has_offers() and title.waiting[0].min_days == 7
  title.catch_up(on(10))
  expect not title.has_offers() and title.waiting[0].min_days is none
}

test "missing a later date costs nothing if the reader first had fewer than the pickup days" {
  var title = stocked(["north"])
  title.reserve(club(1, 33, 40), on(0))
  title.join("ann", "north")
  expect title.scan(0, "north", 0) == :at_branch("north", offer("ann", 2, is_costly_to_miss: false))
  title.cancel(0)
  title.extend(0, 14, on(0))
  title.catch_up(on(17))
  expect not title.has_offers() and title.readers() == ["ann"]
}

test "a little more time on a new offer doesn't take back the later day that the reader was given" {
  var title = stocked(["north", "north"])
  title.join("ann", "north")
  _ = title.scan(1, "north", 0)
  title.extend(1, 14, on(0))
  title.remove_item(1)
  title.reserve(club(1, 38, 50), on(0))
  expect title.scan(0, "north", 0) == :at_branch("north", offer("ann", 7, is_costly_to_miss: false))
  title.cancel(0)
  title.extend(0, 1, on(0))
  expect title.scan(0, "north", 13) == :at_branch("north", offer("ann", 21))
  title.catch_up(on(21))
  expect title.readers() == ["ann"]
}

test "an offer that an earlier release saved counts toward its reader's last day" {
  (saved, last_day): (Day?, Day) = each((none, 10), (some(9), 10), (some(14), 14))
  ann = Waiter { reader: "ann", branch: "north", ticket: 0, last_day: saved }
  bo = Waiter { reader: "bo", branch: "north", ticket: 1 }
  place: Place = :in_transit("north", 3, offer("ann", 10, is_costly_to_miss: last_day == 10))
  var title = Title.upgrade(TitleV1 {
    name: "Emma",
    author: "Austen",
    items: [Item { barcode: "c0", place }],
    waiting: [ann, bo],
    next_ticket: 2,
  })

  expect title.waiting == [Waiter { ..ann, last_day }, bo]
  expect title.items[0].place == place
  expect title.scan(0, "north", 1) == :at_branch("north", offer("ann", last_day))
}
