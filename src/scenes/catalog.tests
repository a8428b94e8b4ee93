// Adding titles and copies, and finding them.
import server/scenarios { Reply }
import ../main { with_server }
import ./helpers { brisk_policy, library_with_new_title, log_in, open_library, sign_up }

with scenarios

test "staff add titles and copies, which readers find by the start of a name" {
  with_server(() => {
    (library, ann) = (open_library(["north", "south"], brisk_policy), sign_up("ann"))
    expect ann.post("/titles", `{"name":"Ulysses","author":"Joyce"}`).status() == 403
    expect library.desk.post("/titles", `{"name":"Ulysses","author":"Joyce"}`).status() == 201
    expect library.add_copy("c0", "north").text_at("error") == "barcode_taken"
    expect library.add_copy("c2", "east").text_at("error") == "unknown_branch"
    expect library.check_in("c0", "east").text_at("error") == "unknown_branch"
    expect library.check_in("c0", "south").text_at("action") == "lend"
    expect library.desk.delete("/copies/c0").status() == 204
    expect library.check_in("c0", "south").status() == 404

    expect ann.get("/titles").int_at("titles.size") == 2
    found = ann.get("/titles?starts_with=EM")
    expect found.int_at("titles.size") == 1 and found.int_at("titles.0.copies") == 1
  })
}

test "a title is found whatever the case, and however an accent was typed" {
  (name, typed) =
    each(("ΟΔΥΣΣΕΙΑ", "ΟΔΥΣ"), ("\u{c9}mile", "e\u{301}m"), ("E\u{301}mile", "\u{e9}m"))
  with_server(() => {
    library = open_library([], brisk_policy)
    _ = library.add_title(name)
    found = library.desk.get("/titles?starts_with={typed.percent_encode()}")
    expect found.int_at("titles.size") == 1 and found.text_at("titles.0.name") == name
  })
}

fn names_in(page: Reply) -> List<Text> {
  List.filled_by(page.int_at("titles.size"), at => page.text_at("titles.{at}.name"))
}

// The query that asks for the page after this one.
fn from(page: Reply) -> Text { "from={page.text_at("next").percent_encode()}" }

test "the catalog comes in pages of 1 to 200, in order of name whatever the case" {
  with_server(() => {
    boss = log_in("boss")
    for name in ["Persuasion", "emma", "Dubliners", "Ulysses", "Middlemarch"] {
      _ = library_with_new_title(boss, boss, name)
    }

    first = boss.get("/titles?limit=2")
    expect names_in(first) == ["Dubliners", "emma"]
    second = boss.get("/titles?limit=2&{from(first)}")
    expect names_in(second) == ["Middlemarch", "Persuasion"]
    last = boss.get("/titles?limit=2&{from(second)}")
    expect names_in(last) == ["Ulysses"] and last.json_at("next") == "null"
    expect [0, 200, 201].map(limit => boss.get("/titles?limit={limit}").status()) == [400, 200, 400]
  })
}

test "a member's own titles, and a branch's tasks, come in pages of ten" {
  with_server(() => {
    (library, ann) = (open_library([]), sign_up("ann"))
    titles = List.filled_by(12, _ => library.add_title())
    for at, title in titles { expect title.add_copy("c{at}", "north").status() == 201 }
    for title in titles { expect title.join("ann", "north", by: ann).status() == 204 }

    own = ann.get("/me/titles")
    rest = ann.get("/me/titles?{from(own)}")
    expect own.int_at("titles.size") == 10 and rest.int_at("titles.size") == 2
    expect rest.json_at("next") == "null"

    first = library.desk.get("/branches/north/tasks")
    last = library.desk.get("/branches/north/tasks?{from(first)}")
    expect last.json_at("next") == "null"
    var listed = List<Text>()
    for (page, size) in [(first, 10), (last, 2)] {
      expect page.int_at("tasks.size") == size
      for at in 0..size {
        expect page.int_at("tasks.{at}.pull.size") == 1
        expect page.text_at("tasks.{at}.pull.0.action") == "lend"
        listed.push(page.text_at("tasks.{at}.title.id"))
      }
    }

    expect listed.sorted() == titles.map(it => it.title).sorted()
  })
}
