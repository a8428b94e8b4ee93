// The routes for what a manager sets up.
import json { Json }
import server/http { Request, Response, SignedIn }
import server/verbs { Verbs }
import ./access { Manager }
import ./calendar { Policy }
import ./state { Branch, Code, database, Name }

pub fn add_routes(edit router: http.Router<Text>) {
  router.read("GET /branches", list_branches)
  router.write("PUT /branches/:code", put_branch)
  router.read("GET /policy", show_policy)

  // allow(mass-assignment): a manager sets every field of the policy.
  router.write("PUT /policy", put_policy)
}

data BranchView is Json { code: Text, name: Text }
data BranchList is Json { branches: List<BranchView> }

fn list_branches(_: SignedIn<Text>, request: Request) -> BranchList {
  database.read(request, state => BranchList {
    branches: state.branches.all()
      .map(row => BranchView { code: row.key(), name: row.value().name }),
  })
}

data BranchForm is Json { name: Name }

fn put_branch(manager: Manager, request: Request, code: Code, form: BranchForm) -> Response {
  database.write(request, manager.caller, (state, _) => {
    state.branches.put(code, Branch { name: form.name })
    http.json_of(200, BranchView { code, name: form.name })
  })
}

fn show_policy(_: SignedIn<Text>) -> Policy { database.state().policy }

fn put_policy(manager: Manager, request: Request, policy: Policy) -> Response {
  database.write(request, manager.caller, (state, tx) => {
    state.set_policy(policy, tx.now)
    http.json_of(200, policy)
  })
}
