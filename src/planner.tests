import random
import ./calendar { Policy }
import ./search { can_serve, ModelClub, ModelItem }

// A transfer takes 3 days.
const day_0 = Today { day: 0, policy: calendar.first_policy }

fn need(branch: Str, wanted: Size, day: Day, back: Day) -> Need {
  Need { branch, wanted, first_day: day, day, collect_by: back - 1, back }
}

fn Plan.items_for(self, at: Size) -> List<Size> {
  @bookings.filter(booking => booking.need == at).map(booking => booking.item)
}

fn Plan.is_short(self) -> Bool { @shortfalls.any(shortfall => shortfall.on_the_day > 0) }

test "a copy at another branch, or on loan, needs the transfer days" {
  needs = [need("north", 1, 10, 20)]
  expect not plan([:at("north", 10)], needs, day_0).is_short()
  expect not plan([:at("south", 7)], needs, day_0).is_short()
  expect not plan([:out(7)], needs, day_0).is_short()
  late: Supply = each(:at("north", 11), :at("south", 8), :out(8), :missing)
  expect plan([late], needs, day_0).shortfalls == [Shortfall { on_the_day: 1, in_the_end: 1 }]
}

test "a copy serves a second club only once it's back from the first" {
  supplies: List<Supply> = [:at("north", 0)]
  expect not plan(supplies, [need("north", 1, 23, 30), need("north", 1, 10, 20)], day_0).is_short()

  clash = plan(supplies, [need("north", 1, 22, 30), need("north", 1, 10, 20)], day_0)
  expect clash.items_for(0) == [] and clash.items_for(1) == [0]
}

test "a club takes copies from its own branch, then from others, and then from borrowers" {
  supplies: List<Supply> = [:out(1), :at("south", 0), :at("north", 0), :out(2)]
  expect plan(supplies, [need("north", 3, 10, 20)], day_0).items_for(0) == [2, 1, 3]
}

test "a club doesn't divert a copy that's on its way to another, if one on a shelf will do" {
  supplies: List<Supply> = [:at("south", 3), :at("west", 0)]
  both = plan(supplies, [need("north", 1, 10, 20), need("south", 1, 12, 20)], day_0)
  expect both.items_for(0) == [1] and both.items_for(1) == [0]
}

test "a club leaves the copy that a later one can't do without" {
  supplies: List<Supply> = [:at("north", 0), :at("north", 3)]
  expect not plan(supplies, [need("north", 1, 3, 20), need("south", 1, 4, 20)], day_0).is_short()
}

test "a copy that can't be on time is still sent, if it can be collected" {
  supplies: List<Supply> = [:at("south", 0)]
  late = plan(supplies, [need("north", 1, 1, 4)], day_0)
  expect late.bookings == [Booking { item: 0, need: 0, by: 3 }]
  expect late.shortfalls == [Shortfall { on_the_day: 1, in_the_end: 0 }]
  expect plan(supplies, [need("north", 1, 1, 3)], day_0).bookings == []
}

test "a copy that's left behind serves its own branch today, and others a day later" {
  supplies: List<Supply> = [:left_behind("south")]
  expect not plan(supplies, [need("south", 1, 0, 20)], day_0).is_short()
  expect not plan(supplies, [need("north", 1, 4, 20)], day_0).is_short()
  late = plan(supplies, [need("north", 1, 3, 20)], day_0)
  expect late.is_short() and late.bookings == [Booking { item: 0, need: 0, by: 4 }]
}

test "a late copy isn't taken from a club that's about to collect it" {
  supplies: List<Supply> = [:at("south", 0)]
  both = plan(supplies, [need("north", 1, 1, 20), need("south", 1, 2, 20)], day_0)
  expect both.items_for(0) == [] and both.items_for(1) == [0]
}

test "of two late clubs, the one that starts first is sent the copy" {
  supplies: List<Supply> = [:at("south", 0)]
  both = plan(supplies, [need(each("north", "west"), 1, 2, 20), need("north", 1, 1, 20)], day_0)
  expect both.items_for(0) == [] and both.items_for(1) == [0]
}

test "the plan serves every club whenever any arrangement does" (seed: u64) {
  names: List<Text> = ["north", "south"]
  var rng = random.new(seed)
  for _ in 0..100 {
    transfer_days = 1 + rng.below(3)
    var items = List<ModelItem>(), seats = List<ModelClub>(), needs = List<Need>()
    for _ in 0..1 + rng.below(4) {
      (branch, day) = (rng.below(3) - 1, rng.below(4))
      misses_van = branch != search.anywhere and day == 0 and rng.below(2) == 0
      items.push(ModelItem { branch, day, misses_van })
    }

    for _ in 0..1 + rng.below(4) {
      (branch, day, wanted) = (rng.below(2), rng.below(9), 1 + rng.below(2))
      back = day + 1 + rng.below(3)
      needs.push(need(names[branch], wanted, day, back))
      seats.grow_by(wanted, ModelClub { branch, day, back })
    }

    var supplies = List<Supply>()
    for item in items {
      supplies.push(
        if item.branch == search.anywhere {
          :out(item.day)
        } else if item.misses_van {
          :left_behind(names[item.branch])
        } else {
          :at(names[item.branch], item.day)
        }
      )
    }

    today = Today { day: 0, policy: Policy { ..calendar.first_policy, transfer_days } }
    expect plan(supplies, needs, today).is_short()
      != can_serve(items, seats.sorted_by(seat => seat.day), transfer_days)
  }
}
