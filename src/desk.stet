// The routes for what desk staff do with copies.
import error
import json { Json }
import server/http { Request, Response, Staff }
import server/members { Members }
import server/verbs { Verbs }
import ./calendar { Today }
import ./state { Code, database }
import ./title { Title }
import ./views { Action, CopyView }

pub fn add_routes(edit router: http.Router<Text>) {
  router.write("POST /titles/:id/copies", add_copy)
  router.write("DELETE /copies/:barcode", remove_copy)
  router.write("POST /copies/:barcode/check-in", check_in)
}

data NewCopy is Json { barcode: Code, branch: Code }

// A new copy may be wanted at once, so adding it checks it in.
fn add_copy(staff: Staff<Text>, request: Request, id: Str, new: NewCopy) -> Response {
  database.write(request, staff, (state, tx) => {
    state.check_branch(new.branch)
    if state.titles.find(it => it.barcode, new.barcode) is not none {
      fail error.conflict("another copy has that barcode", code: "barcode_taken")
    }

    state.edit_title(id, tx.now, (title, today) => {
      item = title.add_item(new.barcode, new.branch)
      title.check_in(item, new.branch, today)
      http.json_of(201, instruction(id, title, item, tx.members, today))
    })
  })
}

fn remove_copy(staff: Staff<Text>, request: Request, barcode: Str) -> Response {
  database.write(request, staff, (state, tx) => {
    (id, item) = state.find_copy(barcode)
    state.edit_title(id, tx.now, (title, _) => title.remove_item(item))
    http.empty(204)
  })
}

data CheckIn is Json { branch: Code }

fn check_in(staff: Staff<Text>, request: Request, barcode: Str, form: CheckIn) -> Response {
  database.write(request, staff, (state, tx) => {
    (id, item) = state.find_copy(barcode)
    state.check_branch(form.branch)
    state.edit_title(id, tx.now, (title, today) => {
      title.check_in(item, form.branch, today)
      http.json_of(200, instruction(id, title, item, tx.members, today))
    })
  })
}

data Instruction { action: Action, title: Text, item: CopyView }
Instruction is Json { item as "copy" }

fn instruction(id: Str, title: Title, item: Size, members: Members, today: Today) -> Instruction {
  Instruction {
    action: views.action_for(title.items[item].place),
    title: id,
    item: views.copy_view(title, item, title.plan(today), members, today),
  }
}
