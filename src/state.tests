// These tests break each rule in `State.rules` on purpose. The routes never do, so nothing else
// would notice if a rule were weakened or removed.
import ./access { Role }
import ./examples { on, stocked }

fn library() -> State {
  var state = State {}
  state.branches.put("north", Branch { name: "North" })
  var title = stocked(["north", "north"])
  _ = title.lend(0, "cy", on(0))
  state.titles.put("lent", copy title)
  title = Title("Ulysses", "Joyce")
  for reader in ["ann", "bo"] { title.join(reader, "north") }
  state.titles.put("wanted", title)
  state
}

fn may_edit(member: Str, role: Role, id: Str, make_edit: fn(edit Title) fails Refusal) -> Bool {
  is_allowed(member, role, state => {
    _ = state.titles.update(id, title => make_edit(edit title) catch _ {
      panic("the title allows it")
    })
  })
}

// Returns whether the rules let this member make the edit to `library()`.
fn is_allowed(member: Str, role: Role, make_edit: fn(edit State)) -> Bool {
  before = library()
  var after = copy before, tx = saved_state.fake_tx(member, Moment.epoch(), role: role.rank)
  make_edit(edit after)
  saved_state.run_rules(before, after, edit tx)
  tx.broken_rule is none
}

test "only a manager adds or renames a branch, and none is removed" {
  code = each("north", "south")
  expect is_allowed("boss", :manager, state => state.branches.put(code, Branch { name: "New" }))
  expect not is_allowed("dee", :desk, state => state.branches.put(code, Branch { name: "New" }))
  expect not is_allowed("boss", :manager, state => state.branches.remove("north"))
}

test "only a manager changes the policy" {
  expect is_allowed("boss", :manager, state => state.policy.loan_days = 1)
  expect not is_allowed("dee", :desk, state => state.policy.loan_days = 1)
}

test "only staff record titles, copies, loans and returns" {
  (role, is_staff): (Role, Bool) = each((:leader, false), (:desk, true))
  expect is_allowed("cy", role, state => state.titles.put("new", Title("A", "B"))) == is_staff
  expect may_edit("cy", role, "lent", title => title.remove_item(1)) == is_staff
  expect may_edit("cy", role, "lent", title => { _ = title.lend(1, "cy", on(1)) }) == is_staff
  expect may_edit("cy", role, "lent", title => title.check_in(0, "north", on(1))) == is_staff
  expect may_edit("bo", role, "lent", title => { _ = title.renew(0, on(1)) }) == is_staff
  expect may_edit("cy", role, "lent", title => { _ = title.renew(0, on(1)) })
}

test "waiting readers keep their order" {
  expect may_edit("cy", :reader, "wanted", title => title.join("cy", "north"))
  expect may_edit("ann", :reader, "wanted", title => title.leave("ann"))
  expect may_edit("ann", :reader, "wanted", title => {
    title.leave("ann")
    title.join("ann", "north")
  })

  var reordered = Title("Ulysses", "Joyce")
  readers: List<Text> = each(["bo", "ann"], ["ann", "cy", "bo"])
  for reader in readers { reordered.join(reader, "north") }
  expect not is_allowed("dee", :desk, state => state.titles.put("wanted", reordered))
}
