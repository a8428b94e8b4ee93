// Who may do what. Handlers don't test a caller's role or identity themselves.
import error
import server/http { SignedIn }
import server/members { Member }
import server/verbs
import ./title { Item, Title }

const leader_rank = 1
const manager_rank = 3

// Each role may do all that those of a lower rank may. A member's rank is what's saved.
pub table Role | rank: Int {
  reader       | 0
  leader       | leader_rank
  desk         | 2
  manager      | manager_rank
}

pub type Leader = verbs.HasRole<Text, leader_rank>
pub type Manager = verbs.HasRole<Text, manager_rank>

pub fn is_at_least(rank: Int, role: Role) -> Bool { rank >= role.rank }

// A manager may not change their own role, so the library always keeps one.
pub fn permission_to_set_role(manager: Manager, member: Member) -> members.Permission {
  if member.id == manager.caller.id { fail error.forbidden("you can't change your own role") }
  members.allowed_by_app()
}

// Who is asking.
pub check Viewer { id: Text, is_staff: Bool }

pub fn viewer_for(caller: SignedIn<Text>) -> Viewer {
  Viewer { id: caller.id, is_staff: is_at_least(caller.role, :desk) }
}

fn Viewer.acts_for(self, member: Str) -> Bool { @is_staff or @id == member }

// Returns the reservation's position. Another leader's gets 404, as if it didn't exist.
pub fn Viewer.reservation(self, title: Title, id: Str) -> Size {
  at = error.found(title.find_reservation(id))
  if not @acts_for(title.reservations[at].leader) { fail error.not_found() }
  at
}

// Someone else's loan gets 404, as does a copy that isn't on loan, so neither can be told apart.
pub fn Viewer.check_may_renew(self, item: Item) {
  is_own = item.place is :on_loan(loan) and loan.borrower == @id
  if not (is_own or @is_staff) { fail error.not_found() }
}

// Missing a copy at a branch that a reader has left costs nothing, so moving gives them more time.
pub fn Viewer.check_may_join(self, title: Title, reader: Str, branch: Str) {
  is_moving = title.find_waiter(reader) is some(at) and title.waiting[at].branch != branch
  if is_moving and title.item_offered_to(reader) is not none and not @is_staff {
    fail error.conflict("your copy is set aside, so ask the desk to change branch", "set_aside")
  }
}

// Returns the member's id. A reader gets 404 for any name but their own.
pub fn Viewer.reader_named(self, name: Str, everyone: members.Members) -> Text {
  member = error.found(everyone.any_by_name(name))
  if not @acts_for(member.id) { fail error.not_found() }
  member.id
}

// Returns the id whose loans and places the viewer is shown as their own.
pub fn Viewer.own_id(self) -> Str { @id }
