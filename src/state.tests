// These tests break each rule in `State.rules` on purpose. The routes never do, so nothing else
// would notice if a rule were weakened or removed.
import settings
import zone { Zone }
import ./access { Role }
import ./calendar { Day }
import ./examples { club, on, stocked }

with settings.Given = settings.give(Zone.new_utc())

fn library() -> State {
  var state = State {}
  state.branches.put("north", Branch { name: "North" })
  var title = stocked(["north", "north"])
  _ = title.lend(0, "cy", on(0))
  state.titles.put("lent", copy title)
  title = Title("Ulysses", "Joyce")
  for reader in ["ann", "bo"] { title.join(reader, "north") }
  state.titles.put("wanted", copy title)

  // Ann can collect her copy until day 7, and Bo's arrives on day 3.
  for barcode in ["u0", "u1"] {
    branch = if barcode == "u0" { "north" } else { "south" }
    title.check_in(title.add_item(barcode, branch), branch, on(0))
  }

  state.titles.put("offered", copy title)
  title.join("ann", "south")
  state.titles.put("moved", copy title)
  title = stocked(["north", "north"])
  title.reserve(club(1, 10, 20), on(0))
  state.titles.put("reserved", copy title)

  // Ann and Bo are offered loans until day 20. She has all of the pickup days, and he has six.
  title = Title("Dubliners", "Joyce")
  for barcode in ["d0", "d1"] { _ = title.add_item(barcode, "north") }
  title.reserve(club(2, 30, 40), on(0))
  title.join("ann", "north", 7)
  title.join("bo", "north", 14)
  for item in 0..2 { title.check_in(item, "north", on(0)) }
  state.titles.put("short", title)

  // Ann was given until day 8 to collect a copy that has since been lost.
  title = stocked(["north"])
  title.join("ann", "north")
  title.check_in(0, "north", on(0))
  title.extend(0, 1, on(0))
  title.remove_item(0)
  state.titles.put("given time", title)
  state
}

fn may_edit(member: Str, role: Role, id: Str, make_edit: fn(edit Title) fails Refusal) -> Bool {
  may_edit_on(0, member, role, id, make_edit)
}

fn may_edit_on(
  day: Day,
  member: Str,
  role: Role,
  id: Str,
  make_edit: fn(edit Title) fails Refusal,
) -> Bool {
  is_allowed_on(day, member, role, state => {
    _ = state.titles.update(id, title => make_edit(edit title) catch _ {
      panic("the title allows it")
    })
  })
}

fn is_allowed(member: Str, role: Role, make_edit: fn(edit State)) -> Bool {
  is_allowed_on(0, member, role, make_edit)
}

// Returns whether the rules let this member make the edit to `library()`.
fn is_allowed_on(day: Day, member: Str, role: Role, make_edit: fn(edit State)) -> Bool {
  before = library()
  var after = copy before
  var tx = saved_state.fake_tx(member, Moment.epoch() + day * 24h, role: role.rank)
  make_edit(edit after)
  saved_state.run_rules(before, after, edit tx)
  tx.broken_rule is none
}

test "only a manager adds or renames a branch, and none is removed" {
  code = each("north", "south")
  expect is_allowed("boss", :manager, state => state.branches.put(code, Branch { name: "New" }))
  expect not is_allowed("dee", :desk, state => state.branches.put(code, Branch { name: "New" }))
  expect not is_allowed("boss", :manager, state => state.branches.remove("north"))
}

test "only a manager changes the policy" {
  expect is_allowed("boss", :manager, state => state.policy.loan_days = 1)
  expect not is_allowed("dee", :desk, state => state.policy.loan_days = 1)
}

test "only staff record titles, copies, loans and returns" {
  (role, is_staff): (Role, Bool) = each((:leader, false), (:desk, true))
  expect is_allowed("cy", role, state => state.titles.put("new", Title("A", "B"))) == is_staff
  expect may_edit("cy", role, "lent", title => title.remove_item(1)) == is_staff
  expect may_edit("cy", role, "lent", title => { _ = title.lend(1, "cy", on(1)) }) == is_staff
  expect may_edit("cy", role, "lent", title => title.check_in(0, "north", on(1))) == is_staff
  expect may_edit("bo", role, "lent", title => { _ = title.renew(0, on(1)) }) == is_staff
  expect may_edit("cy", role, "lent", title => { _ = title.renew(0, on(1)) })
}

test "only staff move a copy, or set one aside" {
  (role, is_staff): (Role, Bool) = each((:leader, false), (:desk, true))
  expect may_edit("cy", role, "lent", title => title.check_in(1, "south", on(0))) == is_staff
  expect may_edit("cy", role, "lent", title => {
    title.join("cy", "north")
    title.check_in(1, "north", on(0))
  }) == is_staff
}

test "only staff give a reader more time" {
  (role, is_staff): (Role, Bool) = each((:reader, false), (:leader, false), (:desk, true))
  (member, id) = (each("ann", "cy"), each("offered", "short"))
  expect may_edit(member, role, id, title => title.extend(0, 1, on(0))) == is_staff
}

test "a reader keeps the day that the desk gave them, but can't change it" {
  expect may_edit("ann", :reader, "given time", title => title.join("ann", "south"))
  expect may_edit("ann", :reader, "given time", title => title.leave("ann"))

  var forged = stocked(["north"])
  forged.join("ann", "north")
  forged.check_in(0, "north", on(0))
  forged.extend(0, 2, on(0))
  forged.remove_item(0)
  (role, is_staff): (Role, Bool) = each((:leader, false), (:desk, true))
  expect is_allowed("ann", role, state => state.titles.put("given time", forged)) == is_staff
}

test "only staff change the branch of a reader whose copy is waiting or on its way" {
  (role, is_staff): (Role, Bool) = each((:reader, false), (:leader, false), (:desk, true))
  (member, id) = (each("ann", "bo"), each("offered", "short"))
  expect may_edit(member, role, id, title => title.join(member, "south")) == is_staff
  expect may_edit(member, role, id, title => title.join(member, "north", 5))

  // Bo's offer has ended by day 7, and that's saved along with his change.
  expect may_edit_on(7, "bo", role, id, title => {
    title.catch_up(on(7))
    title.join("bo", "south")
  })
}

test "only staff end someone else's offer before its time" {
  expect may_edit("ann", :reader, "offered", title => title.leave("ann"))
  expect may_edit("dee", :desk, "offered", title => title.catch_up(on(4)))
  expect not may_edit_on(3, "cy", :reader, "offered", title => title.catch_up(on(4)))
  expect may_edit_on(4, "cy", :reader, "offered", title => title.catch_up(on(4)))
}

test "only staff change someone else's place on a waiting list" {
  (role, is_staff): (Role, Bool) = each((:leader, false), (:desk, true))
  expect may_edit("bo", role, "wanted", title => title.leave("ann")) == is_staff
  expect may_edit("bo", role, "wanted", title => title.join("ann", "south")) == is_staff
  expect may_edit("bo", role, "wanted", title => title.join("ann", "north", 7)) == is_staff
  expect may_edit("bo", role, "wanted", title => title.join("cy", "north")) == is_staff
  expect may_edit("bo", role, "wanted", title => {
    title.leave("ann")
    title.join("ann", "north")
  }) == is_staff

  expect may_edit("bo", role, "wanted", title => title.join("bo", "south"))
}

test "anyone's change may drop a reader who has missed a full loan, but not a day sooner" {
  expect may_edit_on(8, "cy", :reader, "offered", title => title.leave("ann"))
  expect not may_edit_on(7, "cy", :reader, "offered", title => title.leave("ann"))
  expect not may_edit_on(20, "cy", :reader, "offered", title => title.leave("bo"))
  expect not may_edit_on(8, "cy", :reader, "moved", title => title.leave("ann"))
}

test "anyone's change may clear the min_days of a reader who had all the days of a short offer" {
  expect may_edit_on(8, "cy", :reader, "short", title => title.catch_up(on(8)))
  expect may_edit_on(8, "cy", :reader, "short", title => title.join("ann", "north"))
  expect not may_edit_on(7, "cy", :reader, "short", title => title.join("ann", "north"))
  expect not may_edit_on(8, "cy", :reader, "short", title => title.join("ann", "north", 1))
  expect not may_edit_on(8, "cy", :reader, "short", title => title.join("ann", "south"))
  expect not may_edit_on(8, "cy", :reader, "short", title => title.leave("ann"))
  expect not may_edit_on(8, "cy", :reader, "short", title => title.join("bo", "north"))
  expect not may_edit_on(8, "cy", :reader, "offered", title => title.join("ann", "north", 1))
}

test "only staff change someone else's reservation" {
  (member, role, may): (Text, Role, Bool) =
    each(("max", :leader, false), ("lee", :leader, true), ("dee", :desk, true))
  expect may_edit(member, role, "reserved", title => title.cancel(0)) == may
  expect may_edit(member, role, "reserved", title => title.reserve(club(1, 5, 6), on(0))) == may
  expect may_edit(member, role, "reserved", title => {
    title.cancel(0)
    title.reserve(club(1, 10, 21), on(0))
  }) == may
}

test "a leader who is now only a reader may cancel, but not reserve" {
  expect may_edit("lee", :reader, "reserved", title => title.cancel(0))
  expect not may_edit("lee", :reader, "reserved", title => title.reserve(club(1, 5, 6), on(0)))
}

test "anyone's change may remove a reservation that's over, but not a day sooner" {
  expect may_edit_on(21, "cy", :reader, "reserved", title => title.cancel(0))
  expect not may_edit_on(20, "cy", :reader, "reserved", title => title.cancel(0))
}

test "waiting readers keep their order" {
  expect may_edit("cy", :reader, "wanted", title => title.join("cy", "north"))
  expect may_edit("ann", :reader, "wanted", title => title.leave("ann"))
  expect may_edit("ann", :reader, "wanted", title => {
    title.leave("ann")
    title.join("ann", "north")
  })

  var reordered = Title("Ulysses", "Joyce")
  readers: List<Text> = each(["bo", "ann"], ["ann", "cy", "bo"])
  for reader in readers { reordered.join(reader, "north") }
  expect not is_allowed("dee", :desk, state => state.titles.put("wanted", reordered))
}

test "a reservation that an earlier release saved keeps the last day to collect that it shows" {
  var state = State {}, emma = stocked(["north"])
  emma.reserve(club(1, 10, 38), on(0))
  state.policy.pickup_days = 5
  state.titles.put("emma", title.as_saved_earlier(emma))

  now = Moment.epoch() + each(0, 15, 16) * 24h
  pickups: List<calendar.Days> = each([], [3], [14], [3, 14])
  for pickup_days in pickups {
    state.set_policy(Policy { ..state.policy, pickup_days }, now)
  }

  today = state.today(now)
  expect state.title("emma", today).reservations[0].collect_by(today) == 15
}
