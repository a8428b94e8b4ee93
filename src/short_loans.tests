import random
import ./examples { club, offer, on, short_offer, stocked }

test "a reader with a short offer is passed over for the next copy" {
  var title = held_for_a_club(["north", "north", "north"])
  for reader in ["ann", "bo"] { title.join(reader, "north", 7) }
  expect title.scan(0, "north", 0) == :at_branch("north", short_offer("ann", 7, 20))
  expect title.scan(1, "north", 0) == :at_branch("north", short_offer("bo", 7, 20))
  expect title.scan(2, "north", 0) == :at_branch("north", :club("30"))
  expect title.lend(0, "bo", on(0)) fails :set_aside
}

test "a full loan suits a reader who asked for more days, and a short one doesn't" {
  var title = stocked(["north"])
  title.reserve(club(1, 31, 40), on(0))
  title.join("ann", "north", each(21, 365))
  (day, purpose) = each((0, offer("ann", 0, is_costly_to_miss: false)), (1, Purpose.club("31")))
  expect title.scan(0, "north", day) == :at_branch("north", purpose)
}

test "joining again leaves a short offer as it is" {
  var title = held_for_a_club(["north"])
  title.join("ann", "north", 7)
  offered = title.scan(0, "north", 0)
  title.join("ann", each("north", "south"), each(none, some(1), some(19)))
  expect title.scan(0, "north", 7) == offered
  expect title.lend(0, "ann", on(7)).due == 20
}

test "a short offer is decided again when its copy arrives" {
  var title = held_for_a_club(["north"])
  title.join("ann", "south")
  title.join("bo", "south", 7)
  expect title.scan(0, "north", 0) == :in_transit("south", 3, short_offer("bo", 10, 20))

  var changed = copy title
  changed.join("ann", "south", 7)
  expect changed.scan(0, "south", 2) == :at_branch("south", short_offer("ann", 9, 20))

  changed = copy title
  changed.join("bo", "south", 18)
  expect changed.scan(0, "south", 3) == :in_transit("north", 6, :club("30"))

  title.cancel(0)
  expect title.scan(0, "south", 3) == :at_branch("south", offer("ann", 10))
}

test "a short offer keeps its due date, even if a full loan has become shorter" {
  var title = held_for_a_club(["north"]), today = on(1)
  title.join("ann", "north", 14)
  _ = title.scan(0, "north", 0)
  today.policy.loan_days = each(1, 365)
  title.catch_up(today)
  expect title.lend(0, "ann", today).due == 20
}

test "the desk's short loan passes only those readers ahead whom the copy wouldn't suit" {
  var title = held_for_a_club(["north"])
  title.join("ann", "south", 16)
  title.join("bo", "north")
  title.join("cy", "north", 7)
  title.join("di", "north", 7)

  // From day 2, there's no time to ship it to Ann.
  expect title.lend(0, "bo", on(1), 7) fails :readers_ahead
  expect title.lend(0, each("di", "eve"), on(2), 7) fails :readers_ahead
  expect title.lend(0, "cy", on(2)) fails :readers_ahead
  reader = each("ann", "bo", "cy")
  expect title.lend(0, reader, on(2), 7).due == 20 and not title.readers().has(reader)
}

test "the desk's short loan is refused for a club before it's refused for the readers ahead" {
  var title = held_for_a_club(["north"])
  title.join("ann", "north", 1)
  (day, min_days): (Day, SomeDays) = each((0, 21), (0, 365), (19, 2), (20, 1), (30, 1))
  expect title.lend(0, "bo", on(day), min_days) fails :club_would_be_short
}

test "the desk's min_days makes no difference to a copy that's set aside, or to a full loan" {
  var title = held_for_a_club(["north"])
  title.join("ann", "north", 7)
  expect title.lend(0, "ann", on(0)) fails :club_would_be_short
  _ = title.scan(0, "north", 0)
  expect title.lend(0, "bo", on(1), 1) fails :set_aside
  expect title.lend(0, "ann", on(1), 365).due == 20

  title = stocked(["north"])
  expect title.lend(0, "ann", on(1), each(1, 365)).due == 22
}

test "the desk's short loan frees the copy that was set aside for its reader" {
  var title = stocked(["north", "north"])
  title.reserve(club(1, 20, 60), on(0))
  title.reserve(club(1, 30, 60), on(0))
  title.join("ann", "north", 7)
  expect title.scan(0, "north", 0) == :at_branch("north", short_offer("ann", 7, 20))
  expect title.lend(1, "ann", on(0), 14).due == 20 and title.shortfalls_on(0) == [0, 0]
}

// The seasons' model has no answer while a club is short, so this asks the plan about every due
// date.
test "while a club is short, a short loan is still the longest that leaves none any shorter" (
  seed: u64,
) {
  var rng = random.new(seed)
  branches: List<Text> = ["north", "south"]
  var title = stocked(List.filled_by(6, _ => branches[rng.below(2)]))
  for item in 2..6 {
    if rng.below(2) == 0 { _ = title.lend(item, "eve", on(-rng.below(25))) }
  }

  for _ in 0..4 {
    first_day = rng.below(35)
    wanted = club(1 + rng.below(3), first_day, first_day + rng.below(10))
    title.reserve(Reservation { ..wanted, branch: branches[rng.below(2)] }, on(0)) catch _ {}
  }

  for _ in 0..2 { title.remove_item(1 + rng.below(title.items.size - 1)) }
  (today, branch) = (on(rng.below(5)), copy title.items[0].place.branch())
  title.join("ann", branch, 1)
  plan = title.plan(today)
  dues = List.filled_by(21, days => today.day + days + 1)
  latest = dues.last_where(due => title.can_stay_out(0, due, plan, today, :gone))
  title.check_in(0, branch, today)
  expect title.items[0].place.offer().map(it => it.due_after(today.day, today)) == latest
}
