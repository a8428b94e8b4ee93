// These tests break each rule in `State.rules` on purpose. The routes never do, so nothing else
// would notice if a rule were weakened or removed.
import ./access { Role }

fn library() -> State {
  var state = State {}
  state.branches.put("north", Branch { name: "North" })
  state
}

// Returns whether the rules let this member make the edit to `library()`.
fn is_allowed(member: Str, role: Role, make_edit: fn(edit State)) -> Bool {
  before = library()
  var after = copy before, tx = saved_state.fake_tx(member, Moment.epoch(), role: role.rank)
  make_edit(edit after)
  saved_state.run_rules(before, after, edit tx)
  tx.broken_rule is none
}

test "only a manager adds or renames a branch, and none is removed" {
  code = each("north", "south")
  expect is_allowed("boss", :manager, state => state.branches.put(code, Branch { name: "New" }))
  expect not is_allowed("dee", :desk, state => state.branches.put(code, Branch { name: "New" }))
  expect not is_allowed("boss", :manager, state => state.branches.remove("north"))
}

test "only a manager changes the policy" {
  expect is_allowed("boss", :manager, state => state.policy.loan_days = 1)
  expect not is_allowed("dee", :desk, state => state.policy.loan_days = 1)
}
