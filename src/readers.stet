// The routes for what readers do for themselves, or ask the desk to do for them.
import error
import json { Json }
import server/http { Request, Response, SignedIn }
import server/verbs { Verbs }
import ./access
import ./calendar { SomeDays }
import ./state { Code, database }
import ./views

// Anyone can sign up, so what one reader can store needs a limit.
const max_lists_per_reader = 200

pub fn add_routes(edit router: http.Router<Text>) {
  router.write("POST /copies/:barcode/renewal", renew)
  router.write("PUT /titles/:id/waiting/:name", join)
  router.write("DELETE /titles/:id/waiting/:name", leave)
}

fn renew(caller: SignedIn<Text>, request: Request, barcode: Str) -> Response {
  database.write(request, caller, (state, tx) => {
    (id, item) = state.find_copy(barcode)
    loan = state.edit_title(id, tx.now, (title, today) => {
      access.viewer_for(caller).check_may_renew(title.items[item])
      title.renew(item, today)
    })

    http.json_of(200, views.loan_view(barcode, loan))
  })
}

data Pickup is Json { branch: Code, min_days: SomeDays? }

fn join(caller: SignedIn<Text>, request: Request, id: Str, name: Str, pickup: Pickup) -> Response {
  database.write(request, caller, (state, tx) => {
    viewer = access.viewer_for(caller)
    reader = viewer.reader_named(name, tx.members)
    state.check_branch(pickup.branch)
    state.edit_title(id, tx.now, (title, _) => {
      viewer.check_may_join(title, reader, pickup.branch)
      title.join(reader, pickup.branch, pickup.min_days)
    })

    if state.waits_for_more_than(reader, max_lists_per_reader, state.today(tx.now)) {
      fail error.conflict("a reader can wait for {max_lists_per_reader} titles", "too_many_lists")
    }

    http.empty(204)
  })
}

fn leave(caller: SignedIn<Text>, request: Request, id: Str, name: Str) -> Response {
  database.write(request, caller, (state, tx) => {
    reader = access.viewer_for(caller).reader_named(name, tx.members)
    state.edit_title(id, tx.now, (title, _) => title.leave(reader))
    http.empty(204)
  })
}
