// A slow model of planning, which tries every way of giving copies to clubs. It shares no code with
// the planner.

// The branch of a copy that's on loan.
pub const anywhere = -1

pub data ModelItem {
  branch: Int,
  day: Int,
  misses_van: Bool = false,  // It can't leave its branch until the day after.
}

pub data ModelClub { branch: Int, day: Int, back: Int }

// `seats` has an entry for each copy that a club wants, with the earliest first.
pub fn can_serve(items: [ModelItem], seats: [ModelClub], transfer_days: Int) -> Bool {
  seat = seats.first() else return true
  for at, item in items {
    leaves = item.day + Int(item.misses_van)
    arrives = if item.branch == seat.branch { item.day } else { leaves + transfer_days }
    if arrives > seat.day or items[..at].has(item) { continue }
    var rest = copy items
    rest[at] = ModelItem { branch: anywhere, day: seat.back }
    if can_serve(rest, seats[1..], transfer_days) { return true }
  }

  false
}
