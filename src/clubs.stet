// The routes for clubs' reservations.
import json { Json }
import time { Date }
import server/http { Created, Reply, Request, Response, SignedIn }
import server/verbs { Verbs }
import ./access { Leader }
import ./state { Code, database, Name }
import ./title { CopyCount, Reservation }
import ./views { ReservationView }

pub fn add_routes(edit router: http.Router<Text>) {
  router.write("POST /titles/:id/reservations", reserve)
  router.read("GET /reservations/:id", show)
  router.write("DELETE /reservations/:id", cancel)
}

data NewReservation is Json {
  club: Name,
  branch: Code,
  copies: CopyCount,
  first_day: Date,
  last_day: Date,
}

fn reserve(leader: Leader, request: Request, id: Str, new: NewReservation) -> Response {
  database.write(request, leader.caller, (state, tx) => {
    state.check_branch(new.branch)
    wanted = Reservation {
      id: tx.new_id(),
      leader: tx.user_id,
      club: new.club,
      branch: new.branch,
      copies: new.copies,
      first_day: new.first_day.day_number(),
      last_day: new.last_day.day_number(),
    }

    state.edit_title(id, tx.now, (title, today) => {
      title.reserve(wanted, today)
      added = title.reservations.size - 1
      Created(views.reservation_view(id, title, added, title.plan(today), today)).respond()
    })
  })
}

fn show(caller: SignedIn<Text>, request: Request, id: Str) -> ReservationView {
  now = Clock.now()
  database.read(request, state => {
    (title_id, today) = (state.title_with_reservation(id), state.today(now))
    title = state.title(title_id, today)
    reservation = access.viewer_for(caller).reservation(title, id)
    views.reservation_view(title_id, title, reservation, title.plan(today), today)
  })
}

fn cancel(caller: SignedIn<Text>, request: Request, id: Str) -> Response {
  database.write(request, caller, (state, tx) => {
    state.edit_title(state.title_with_reservation(id), tx.now, (title, _) => {
      title.cancel(access.viewer_for(caller).reservation(title, id))
    })

    http.empty(204)
  })
}
