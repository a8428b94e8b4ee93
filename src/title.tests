// What the tests of the title's parts share, and the tests of its plan, its quotas and its upgrade.
// Each part's own tests are beside it.
import ./examples { club, offer, on, stocked }
import ./planner { Shortfall }

// Checks the copy in, and returns where it's to go.
fn Title.scan(edit self, item: Size, branch: Str, day: Day) -> Place {
  @catch_up(on(day))
  @check_in(item, branch, on(day))
  @items[item].place
}

fn Title.shortfalls_on(self, day: Day) -> List<Int> {
  @plan(on(day)).shortfalls.map(shortfall => shortfall.on_the_day)
}

fn Title.readers(self) -> List<Text> { @waiting.map(waiter => waiter.reader) }

// The club needs every copy on day 30, so a loan has to be due by day 20.
fn held_for_a_club(branches: [Str]) -> Title {
  var title = stocked(branches)
  title.reserve(club(branches.size, 30, 40), on(0))
  title
}

test "when a copy is lost, the club that starts last goes short" {
  var title = stocked(["north", "north"])
  title.reserve(club(1, 35, 50), on(0))
  title.reserve(club(1, 30, 50), on(0))
  title.remove_item(0)
  expect title.shortfalls_on(0) == [1, 0]
}

test "no spare is held for a later club, in case a short one gets its copy" {
  var title = stocked(["north", "north", "north"])
  title.reserve(club(1, 10, 50), on(0))
  for item in 0..2 { _ = title.lend(item, "ann", on(0)) }
  title.remove_item(2)
  title.reserve(club(1, 31, 50), on(0))
  title.join("bo", "south")

  // It's too late to ship this one to the first club, and the other is counted on for the second.
  expect title.scan(0, "south", 16) == :at_branch("south", offer("bo", 23))
  _ = title.lend(0, "bo", on(16))
  expect title.scan(1, "north", 17) == :at_branch("north", :club("10"))
  expect title.shortfalls_on(17) == [0, 1]
}

test "a short club gets the copy from an early van, even if a later club was counting on it" {
  var title = stocked(["north", "south", "south", "south"])
  title.reserve(club(1, 2, 2), on(0))
  title.reserve(club(1, 20, 30), on(0))
  title.remove_item(0)
  title.items[0].place = :in_transit("north", 3, :club("20"))
  title.reserve(club(1, 4, 10), on(0))
  expect title.shortfalls_on(0) == [1, 0, 0]
  expect title.scan(0, "north", 2) == :at_branch("north", :club("2"))
  expect title.plan(on(2)).shortfalls[2] == Shortfall { on_the_day: 1, in_the_end: 0 }
}

test "a title has quotas of copies and reservations" {
  var title = stocked(List.filled(max_items, "north"))
  expect title.add_item("more", "north") fails :too_many_items
  for day in 0..max_reservations { title.reserve(club(1, day, 40), on(0)) }
  expect title.reserve(club(1, 30, 40), on(0)) fails :too_many_reservations
}

// Earlier releases didn't save a reservation's pickup days.
pub fn as_saved_earlier(take title: Title) -> Title {
  for edit reservation in title.reservations { reservation.pickup_days = none }
  title
}

test "an offer that an earlier release saved counts toward its reader's last day" {
  (saved, last_day): (Day?, Day) = each((none, 10), (some(9), 10), (some(14), 14))
  ann = Waiter { reader: "ann", branch: "north", ticket: 0, last_day: saved }
  bo = Waiter { reader: "bo", branch: "north", ticket: 1 }
  place: Place = :in_transit("north", 3, offer("ann", 10, is_costly_to_miss: last_day == 10))
  var title = Title.upgrade(TitleV1 {
    name: "Emma",
    author: "Austen",
    items: [Item { barcode: "c0", place }],
    waiting: [ann, bo],
    next_ticket: 2,
  })

  expect title.waiting == [Waiter { ..ann, last_day }, bo]
  expect title.items[0].place == place
  expect title.scan(0, "north", 1) == :at_branch("north", offer("ann", last_day))
}
