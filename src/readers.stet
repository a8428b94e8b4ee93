// The routes for what readers do for themselves, or ask the desk to do for them.
import server/http { Request, Response, SignedIn }
import server/verbs { Verbs }
import ./access
import ./state { database }
import ./views

pub fn add_routes(edit router: http.Router<Text>) {
  router.write("POST /copies/:barcode/renewal", renew)
}

fn renew(caller: SignedIn<Text>, request: Request, barcode: Str) -> Response {
  database.write(request, caller, (state, tx) => {
    (id, item) = state.find_copy(barcode)
    loan = state.edit_title(id, tx.now, (title, today) => {
      access.viewer_for(caller).check_may_renew(title.items[item])
      title.renew(item, today)
    })

    http.json_of(200, views.loan_view(barcode, loan))
  })
}
