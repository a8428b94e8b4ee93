// Signing up, logging in and giving out roles.
import error
import json { Json }
import server/http { Anyone, NoLimit, Request, Response, SignedIn }
import server/members
import server/verbs { Verbs }
import ./access { Manager, Role }
import ./state { database }

pub fn add_routes(edit router: http.Router<Text>) {
  router.write("POST /logout", log_out)
  router.write("PUT /members/:name/role", set_role)

  // These hash a password, so they get a longer time limit.
  router.with(members.slow, group => {
    group.write("POST /join", join)
    group.write("POST /login", log_in)
  })
}

// server/members limits the rate of these two itself.
fn join(_: Anyone<NoLimit>, request: Request) -> Response {
  members.sign_up_by_name(request, database)
}

fn log_in(_: Anyone<NoLimit>, request: Request) -> Response {
  members.log_in_by_name(request, database)
}

fn log_out(caller: SignedIn<Text>, request: Request) -> Response {
  members.log_out(request, caller, database)
}

data RoleForm is Json { role: Role }

fn set_role(manager: Manager, request: Request, name: Str, form: RoleForm) -> Response {
  database.write(request, manager.caller, (_, tx) => {
    member = error.found(tx.members.any_by_name(name))
    permission = access.permission_to_set_role(manager, member)
    members.set_role(edit tx, member.id, form.role.rank, permission, database)
    http.empty(204)
  })
}
