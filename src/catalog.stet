// The routes for adding and finding titles.
import json { Json }
import unicode
import server/http { Created, Reply, Request, Response, SignedIn, Staff }
import server/verbs { Verbs }
import ./access
import ./state { database, Name }
import ./title { Title }
import ./views { Cursor, MemberView, TitleView }

pub fn add_routes(edit router: http.Router<Text>) {
  router.write("POST /titles", add_title)
  router.read("GET /titles", list_titles)
  router.read("GET /titles/:id", show_title)
  router.read("GET /me/titles", list_own_titles)
}

data NewTitle is Json { name: Name, author: Name }

fn add_title(staff: Staff<Text>, request: Request, new: NewTitle) -> Response {
  database.write(request, staff, (state, tx) => {
    (id, title) = (tx.new_id(), Title(new.name, new.author))
    state.titles.insert(id, title)
    Created(views.title_view(id, title)).respond()
  })
}

type PageSize = Int where 1 <= it <= 200
data Search is http.Query { starts_with: Text = "", from: Text = "", limit: PageSize = 50 }

data TitlePage { titles: List<TitleView>, next: Text? }
TitlePage is Json { writes_null = true }

fn list_titles(_: SignedIn<Text>, request: Request, search: Search) -> TitlePage {
  database.read(request, state => {
    found = state.titles.all_by(it => it.name).with_prefix(unicode.lower(search.starts_with))
    page = found.page(search.from, search.limit, (id, title) => views.title_view(id, title))
    TitlePage { titles: page.items, next: page.next }
  })
}

fn show_title(caller: SignedIn<Text>, request: Request, id: Str) -> MemberView {
  (now, members) = (Clock.now(), database.members())
  database.read(request, state => {
    today = state.today(now)
    views.member_view(access.viewer_for(caller), id, state.title(id, today), members, today)
  })
}

data OwnTitles { titles: List<MemberView>, next: Text? }
OwnTitles is Json { writes_null = true }

fn list_own_titles(caller: SignedIn<Text>, request: Request, cursor: Cursor) -> OwnTitles {
  (now, members) = (Clock.now(), database.members())
  database.read(request, state => {
    (viewer, today) = (access.viewer_for(caller), state.today(now))
    own = state.titles.all_with_key(it => it.member, viewer.own_id())
    page = own.page(cursor.from, views.planned_titles_per_page, (id, _) => {
      // The index still has a reservation or a place that has run out since the title was saved.
      view = views.member_view(viewer, id, state.title(id, today), members, today)
      if view.is_empty() { none } else { some(view) }
    })

    OwnTitles { titles: page.items, next: page.next }
  })
}
