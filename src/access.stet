// Who may do what. Handlers don't test a caller's role or identity themselves.
import error
import server/members { Member }
import server/verbs

const manager_rank = 3

// Each role may do all that those of a lower rank may. A member's rank is what's saved.
pub table Role | rank: Int {
  reader       | 0
  leader       | 1
  desk         | 2
  manager      | manager_rank
}

pub type Manager = verbs.HasRole<Text, manager_rank>

pub fn is_at_least(rank: Int, role: Role) -> Bool { rank >= role.rank }

// A manager may not change their own role, so the library always keeps one.
pub fn permission_to_set_role(manager: Manager, member: Member) -> members.Permission {
  if member.id == manager.caller.id { fail error.forbidden("you can't change your own role") }
  members.allowed_by_app()
}
