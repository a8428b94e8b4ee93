// The route that tells a branch which copies to fetch from its shelves and check in.
import error
import json { Json }
import server/http { Request, Staff }
import server/verbs { Verbs }
import ./calendar { Today }
import ./pull_list
import ./state { database }
import ./title { Title }
import ./views { Action, Cursor, ReservationView, TitleView }

pub fn add_routes(edit router: http.Router<Text>) {
  router.read("GET /branches/:code/tasks", list_tasks)
}

// The action is what a check-in would say now. It's the check-in itself that decides.
data PullView { barcode: Text, action: Action }

data TitleTasks { title: TitleView, pull: List<PullView>, short_clubs: List<ReservationView> }

data TaskPage { tasks: List<TitleTasks>, next: Text? }
TaskPage is Json { writes_null = true }

fn list_tasks(_: Staff<Text>, request: Request, code: Str, cursor: Cursor) -> TaskPage {
  now = Clock.now()
  database.read(request, state => {
    if not state.branches.has(code) { fail error.not_found() }
    today = state.today(now)
    limit = views.planned_titles_per_page
    page = state.list_titles(:busy_at(code), cursor.from, limit, today, (id, title) => {
      tasks_for(id, title, code, today)
    })

    TaskPage { tasks: page.items, next: page.next }
  })
}

// Returns none if the branch has nothing to do about this title.
fn tasks_for(id: Str, title: Title, branch: Str, today: Today) -> TitleTasks? {
  pull = pull_list.pulls_at(branch, title, today).map(it => PullView {
    barcode: title.items[it.item].barcode,
    action: views.action_for(it.place),
  })

  var short_clubs = List<ReservationView>()
  plan = title.plan(today)
  for at, reservation in title.reservations {
    if reservation.branch == branch and plan.shortfalls[at].on_the_day > 0 {
      short_clubs.push(views.reservation_view(id, title, at, plan, today))
    }
  }

  if pull.is_empty() and short_clubs.is_empty() { return none }
  TitleTasks { title: views.title_view(id, title), pull, short_clubs }
}
