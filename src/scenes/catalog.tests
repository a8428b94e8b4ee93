// Adding titles and copies, and finding them.
import server/scenarios
import ../main { with_server }
import ./helpers { brisk_policy, open_library, sign_up }

with scenarios

test "staff add titles and copies, which readers find by the start of a name" {
  with_server(() => {
    (library, ann) = (open_library(["north", "south"], brisk_policy), sign_up("ann"))
    expect ann.post("/titles", `{"name":"Ulysses","author":"Joyce"}`).status() == 403
    expect library.desk.post("/titles", `{"name":"Ulysses","author":"Joyce"}`).status() == 201
    expect library.add_copy("c0", "north").text_at("error") == "barcode_taken"
    expect library.add_copy("c2", "east").text_at("error") == "unknown_branch"
    expect library.check_in("c0", "east").text_at("error") == "unknown_branch"
    expect library.check_in("c0", "south").text_at("action") == "lend"
    expect library.desk.delete("/copies/c0").status() == 204
    expect library.check_in("c0", "south").status() == 404

    expect ann.get("/titles").int_at("titles.size") == 2
    found = ann.get("/titles?starts_with=EM")
    expect found.int_at("titles.size") == 1 and found.int_at("titles.0.copies") == 1
  })
}

test "a title is found whatever the case, and however an accent was typed" {
  (name, typed) =
    each(("ΟΔΥΣΣΕΙΑ", "ΟΔΥΣ"), ("\u{c9}mile", "e\u{301}m"), ("E\u{301}mile", "\u{e9}m"))
  with_server(() => {
    library = open_library([], brisk_policy)
    _ = library.add_title(name)
    found = library.desk.get("/titles?starts_with={typed.percent_encode()}")
    expect found.int_at("titles.size") == 1 and found.text_at("titles.0.name") == name
  })
}
