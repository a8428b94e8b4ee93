// The routes for what desk staff do with copies.
import error
import json { Json }
import server/http { Request, Response, Staff }
import server/members { Members }
import server/verbs { Verbs }
import ./calendar { SomeDays, Today }
import ./state { Code, database }
import ./title { ExtraDays, Title }
import ./views { Action, CopyView, ReservationView, WaiterView }

pub fn add_routes(edit router: http.Router<Text>) {
  router.write("POST /titles/:id/copies", add_copy)
  router.write("DELETE /copies/:barcode", remove_copy)
  router.write("POST /copies/:barcode/check-in", check_in)
  router.write("POST /copies/:barcode/extension", extend)
  router.write("POST /copies/:barcode/loan", lend)
  router.write("POST /copies/:barcode/club-loan", lend_to_club)
  router.read("GET /titles/:id/plan", show_plan)
}

data NewCopy is Json { barcode: Code, branch: Code }

// A new copy may be wanted at once, so adding it checks it in.
fn add_copy(staff: Staff<Text>, request: Request, id: Str, new: NewCopy) -> Response {
  database.write(request, staff, (state, tx) => {
    state.check_branch(new.branch)
    if state.has_copy(new.barcode) {
      fail error.conflict("another copy has that barcode", code: "barcode_taken")
    }

    state.edit_title(id, tx.now, (title, today) => {
      item = title.add_item(new.barcode, new.branch)
      title.check_in(item, new.branch, today)
      http.json_of(201, instruction(id, title, item, tx.members, today))
    })
  })
}

fn remove_copy(staff: Staff<Text>, request: Request, barcode: Str) -> Response {
  database.write(request, staff, (state, tx) => {
    (id, item) = state.find_copy(barcode)
    state.edit_title(id, tx.now, (title, _) => title.remove_item(item))
    http.empty(204)
  })
}

data CheckIn is Json { branch: Code }

fn check_in(staff: Staff<Text>, request: Request, barcode: Str, form: CheckIn) -> Response {
  database.write(request, staff, (state, tx) => {
    (id, item) = state.find_copy(barcode)
    state.check_branch(form.branch)
    state.edit_title(id, tx.now, (title, today) => {
      title.check_in(item, form.branch, today)
      http.json_of(200, instruction(id, title, item, tx.members, today))
    })
  })
}

data Instruction { action: Action, title: Text, item: CopyView }
Instruction is Json { item as "copy" }

fn instruction(id: Str, title: Title, item: Size, members: Members, today: Today) -> Instruction {
  Instruction {
    action: views.action_for(title.items[item].place),
    title: id,
    item: views.copy_view(title, item, title.plan(today), members, today),
  }
}

data Extension is Json { days: ExtraDays }

fn extend(staff: Staff<Text>, request: Request, barcode: Str, form: Extension) -> Response {
  database.write(request, staff, (state, tx) => {
    (id, item) = state.find_copy(barcode)
    state.edit_title(id, tx.now, (title, today) => {
      title.extend(item, form.days, today)
      http.json_of(200, views.copy_view(title, item, title.plan(today), tx.members, today))
    })
  })
}

data NewLoan is Json { reader: Text, min_days: SomeDays? }

fn lend(staff: Staff<Text>, request: Request, barcode: Str, new: NewLoan) -> Response {
  database.write(request, staff, (state, tx) => {
    (id, item) = state.find_copy(barcode)
    reader = tx.members.any_by_name(new.reader)
      else fail error.bad_request("nobody has that name", "unknown_reader")
    loan = state.edit_title(id, tx.now, (title, today) => {
      title.lend(item, reader.id, today, new.min_days)
    })

    http.json_of(201, views.loan_view(barcode, loan))
  })
}

data NewClubLoan is Json { reservation: Text }

fn lend_to_club(staff: Staff<Text>, request: Request, barcode: Str, new: NewClubLoan) -> Response {
  database.write(request, staff, (state, tx) => {
    (id, item) = state.find_copy(barcode)
    loan = state.edit_title(id, tx.now, (title, today) => {
      reservation = title.find_reservation(new.reservation)
        else fail error.bad_request("this title has no such reservation", "unknown_reservation")
      title.lend_to_club(item, reservation, today)
    })

    http.json_of(201, views.loan_view(barcode, loan))
  })
}

data PlanView is Json {
  copies: List<CopyView>,
  reservations: List<ReservationView>,
  waiting: List<WaiterView>,
}

fn show_plan(_: Staff<Text>, request: Request, id: Str) -> PlanView {
  (now, members) = (Clock.now(), database.members())
  database.read(request, state => {
    today = state.today(now)
    title = state.title(id, today)
    plan = title.plan(today)
    PlanView {
      copies: List.filled_by(
        title.items.size,
        item => views.copy_view(title, item, plan, members, today),
      ),
      reservations: List.filled_by(
        title.reservations.size,
        at => views.reservation_view(id, title, at, plan, today),
      ),
      waiting: views.waiting_views(title, members, today),
    }
  })
}
