// The stored data, and the rules that every change to it follows.
import server/saved_state { Tx }
import server/store
import ./access
import ./calendar { Policy }

// A short name for use in a path, such as a branch's code.
pub type Code = Text
  where 1 <= it.size <= 32 and it.bytes.all(b => is_code_byte(b)),
    "must be 1 to 32 letters, digits or hyphens"

fn is_code_byte(byte: u8) -> Bool { byte.is_letter() or byte.is_digit() or byte == '-' }

pub type Name = Text where 1 <= it.size <= 400

pub data Branch { name: Name }

pub type State {
  pub policy: Policy = calendar.first_policy,
  pub branches: store.Table<Text, Branch> = store.Table(),
}

pub State is store.Tables

pub const database = saved_state.Database<State>.new()

pub State is saved_state.Stored {
  keeps_members = true

  // This runs after every change. If a rule is broken, nothing is saved.
  fn rules(before: State, after: State, edit tx: Tx) {
    // A new table won't compile until it's listed here.
    State { policy, branches } = after

    is_manager = access.is_at_least(tx.role, :manager)
    tx.guard_rule("only a manager changes the policy", is_manager or policy == before.policy)

    by_manager =
      branches.all_changes(before.branches, (_, _, now) => is_manager and now is not none)
    tx.guard_rule("only a manager adds or renames a branch, and none is removed", by_manager)
  }
}
