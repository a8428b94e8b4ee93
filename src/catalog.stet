// The routes for adding and finding titles.
import json { Json }
import server/http { Created, Reply, Request, Response, SignedIn, Staff }
import server/verbs { Verbs }
import ./access
import ./state { database, Listing, Name }
import ./title { Title }
import ./views { Cursor, MemberView, TitleView }

pub fn add_routes(edit router: http.Router<Text>) {
  router.write("POST /titles", add_title)
  router.read("GET /titles", list_titles)
  router.read("GET /titles/:id", show_title)
  router.read("GET /me/titles", list_own_titles)
}

data NewTitle is Json { name: Name, author: Name }

fn add_title(staff: Staff<Text>, request: Request, new: NewTitle) -> Response {
  database.write(request, staff, (state, tx) => {
    (id, title) = (tx.new_id(), Title(new.name, new.author))
    state.add_title(id, title)
    Created(views.title_view(id, title)).respond()
  })
}

type PageSize = Int where 1 <= it <= 200
data Search is http.Query { starts_with: Text = "", from: Text = "", limit: PageSize = 50 }

data TitlePage { titles: List<TitleView>, next: Text? }
TitlePage is Json { writes_null = true }

fn list_titles(_: SignedIn<Text>, request: Request, search: Search) -> TitlePage {
  now = Clock.now()
  database.read(request, state => {
    found = Listing.named(search.starts_with)
    page = state.list_titles(found, search.from, search.limit, state.today(now), (id, title) => {
      some(views.title_view(id, title))
    })

    TitlePage { titles: page.items, next: page.next }
  })
}

fn show_title(caller: SignedIn<Text>, request: Request, id: Str) -> MemberView {
  (now, members) = (Clock.now(), database.members())
  database.read(request, state => {
    today = state.today(now)
    views.member_view(access.viewer_for(caller), id, state.title(id, today), members, today)
  })
}

data OwnTitles { titles: List<MemberView>, next: Text? }
OwnTitles is Json { writes_null = true }

fn list_own_titles(caller: SignedIn<Text>, request: Request, cursor: Cursor) -> OwnTitles {
  (now, members) = (Clock.now(), database.members())
  database.read(request, state => {
    (viewer, today) = (access.viewer_for(caller), state.today(now))
    (own, limit) = (Listing.of_member(viewer.own_id()), views.planned_titles_per_page)
    page = state.list_titles(own, cursor.from, limit, today, (id, title) => {
      view = views.member_view(viewer, id, title, members, today)
      if view.is_empty() { none } else { some(view) }
    })

    OwnTitles { titles: page.items, next: page.next }
  })
}
