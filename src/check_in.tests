import random
import ./examples { club, on, stocked }
import ./planner { Shortfall }

test "a copy circulates until a loan no longer fits, and is then shipped and held" {
  var title = stocked(["south"])
  title.reserve(club(1, 40, 50), on(0))
  expect title.scan(0, "south", 9) == :at_branch("south", :anyone)
  expect title.scan(0, "south", 10) == :in_transit("north", 13, :club("40"))
  expect title.lend(0, "ann", on(10)) fails :not_at_a_branch
  expect title.scan(0, "north", 13) == :at_branch("north", :club("40"))
}

test "a held copy circulates again once another can take its place" {
  var title = stocked(["north", "north"])
  _ = title.lend(1, "ann", on(0))
  title.reserve(club(1, 20, 50), on(0))
  expect title.scan(0, "north", 0) == :at_branch("north", :club("20"))
  expect title.scan(1, "south", 5) == :at_branch("south", :anyone)
  expect title.scan(0, "north", 5) == :at_branch("north", :anyone)
  expect title.scan(0, "north", 18) == :at_branch("north", :club("20"))
}

test "only as many copies are shipped as the club needs" {
  var title = stocked(["south", "south", "south"])
  title.reserve(club(2, 20, 50), on(0))
  for item in 0..3 { _ = title.scan(item, "south", 0) }
  expect title.items.count(item => item.place is :in_transit("north", 3, _)) == 2
  expect title.items[2].place == :at_branch("south", :anyone)
}

test "a shipment that doesn't arrive is replaced, even if the club gets it late" {
  var title = stocked(["south", "south"])
  title.reserve(club(1, 4, 50), on(0))
  expect title.scan(0, "south", 0) == :in_transit("north", 3, :club("4"))
  expect title.scan(1, "south", 3) == :at_branch("south", :anyone)
  expect title.scan(1, "south", 4) == :in_transit("north", 7, :club("4"))
  expect title.plan(on(4)).shortfalls == [Shortfall { on_the_day: 1, in_the_end: 0 }]
}

// Clubs and readers compete for a few copies, which are lost or turn up anywhere at any time.
test "a check-in leaves no club shorter than keeping the copy would, and what it decides stands" (
  seed: u64,
) {
  var rng = random.new(seed)
  branches: List<Text> = ["north", "south", "west"]
  for _ in 0..40 {
    var title = stocked(List.filled_by(2 + rng.below(4), _ => branches[rng.below(3)]))
    var today = on(0)
    today.policy.loan_days = 1 + rng.below(8)
    today.policy.late_days = rng.below(2)
    today.policy.pickup_days = rng.below(5)
    for step in 0..60 {
      today.day += Int(rng.below(6) == 0)
      title.catch_up(today)
      (item, branch) = (rng.below(title.items.size), branches[rng.below(3)])
      match rng.below(12) {
        0..=2 => {
          first_day = today.day + rng.below(if rng.below(2) == 0 { 3 } else { 15 })
          wanted = club(1 + rng.below(2), first_day, first_day + rng.below(12))
          title.reserve(Reservation { ..wanted, id: "{step}", branch }, today) catch _ {}
        }
        3..=4 => title.join("r{rng.below(4)}", branch, SomeDays.of(rng.below(3)))
        5 => if title.items.size > 2 and rng.below(3) == 0 { title.remove_item(item) }
        else => title.scan_and_compare(item, branch, today)
      }
    }
  }
}

fn Title.scan_and_compare(edit self, item: Size, branch: Str, today: Today) {
  var kept = copy self
  is_waiting_here = @items[item].place is :at_branch(here, :reader(_)) and here == branch
  if not is_waiting_here { kept.items[item].place = :at_branch(branch, :undecided) }
  kept.catch_up(today)

  @check_in(item, branch, today)
  decided = copy self
  @catch_up(today)
  expect not kept.plan(today).is_harmed_by(@plan(today))
  expect @items[item] == decided.items[item]

  // Nor is it decided on the strength of any other offer that's about to end.
  expect self == decided
}
