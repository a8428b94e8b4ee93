// A branch's tasks, and a club's last day to ship.
import tasks
import server/scenarios { day, wait }
import ../main { with_server }
import ./helpers {
  brisk_policy, day_in, Library, offer_in, open_for_short_loans, open_library, refusal, sign_up,
}

with scenarios

test "a branch is told which copies to pull, and which of its clubs are short" {
  with_server(() => {
    library = open_library(["south", "south"], brisk_policy)
    _ = library.reserve(1, 11, 19)
    expect library.desk.get("/branches/east/tasks").status() == 404
    expect library.desk.get("/branches/south/tasks").int_at("tasks.size") == 0

    wait(2 * day)
    expect library.desk.get("/branches/south/tasks").json_at("tasks.0.pull")
      == `[{"barcode":"c0","action":"ship"}]`
    expect library.desk.get("/branches/north/tasks").int_at("tasks.size") == 0
    _ = library.check_in("c0", "south")
    expect library.desk.get("/branches/south/tasks").int_at("tasks.size") == 0

    for barcode in ["c0", "c1"] { _ = library.desk.delete("/copies/{barcode}") }
    expect library.desk.get("/branches/north/tasks").int_at("tasks.0.short_clubs.0.short") == 1
  })
}

// Copy c0 is at north, and the Owls have one copy confirmed there for the night of day 10. So day 7
// is the last on which to ship one of the others. Returns their reservation's path too.
fn open_for_the_owls(others: [Str]) -> (Library, Text) {
  library = open_library(["north"] + others)
  for name in ["ann", "bo"] { _ = sign_up(name) }
  (library, "/reservations/{library.reserve(1, 10, 10).text_at("id")}")
}

// Works through the branch's tasks until none is left.
fn Library.clear_tasks(self, branch: Str) {
  for _ in 0..10 {
    tasks = @desk.get("/branches/{branch}/tasks")
    if not tasks.contains("barcode") { return }
    expect @check_in(tasks.text_at("tasks.0.pull.0.barcode"), branch).status() == 200
  }

  panic("the tasks never end")
}

test "a loan can't count on a copy leaving another shelf today" {
  with_server(() => {
    (library, _) = open_for_the_owls(["south"])
    wait(7 * day)
    expect refusal(library.lend("c0", "ann")) == "club_would_be_short"
    expect library.check_in("c0", "north").text_at("action") == "hold"
    expect library.lend("c1", "ann").status() == 201
  })
}

test "a club whose copy is still to be shipped today isn't short, and stops no other club" {
  with_server(() => {
    (library, owls) = open_for_the_owls(["south"])
    wait(6 * day)
    expect library.lend("c0", "ann").status() == 201
    wait(day)
    shown = library.desk.get(owls)
    expect shown.int_at("late") == 0 and shown.int_at("short") == 0
    expect library.desk.get("/branches/south/tasks").json_at("tasks.0.pull")
      == `[{"barcode":"c1","action":"ship"}]`
    expect library.reserve(2, 60, 70).status() == 201
    shipped = library.check_in("c1", "south")
    expect shipped.text_at("action") == "ship" and day_in(shipped, "copy.arrives") == 10
  })
}

test "a reader collects a copy that was set aside before the last day to ship" {
  with_server(() => {
    (library, _) = open_for_the_owls(["south"])
    wait(6 * day)
    _ = library.join("bo", "north")
    offered = library.check_in("c0", "north")
    expect offered.text_at("copy.for_reader") == "bo"
    expect day_in(offered, "copy.collect_by") == 13
    wait(day)
    expect library.lend("c0", "bo").status() == 201
  })
}

test "a new offer can't count on a copy leaving another shelf today" {
  with_server(() => {
    (library, _) = open_for_the_owls(["south"])
    wait(7 * day)
    _ = library.join("bo", "north")
    expect library.check_in("c0", "north").text_at("action") == "hold"
  })
}

test "on the last day to ship, one copy leaves whichever branch does its tasks first" {
  (first, second) = each(("south", "west"), ("west", "south"))
  joins_at: Str? = each(none, some("south"), some("west"))
  with_server(() => {
    (library, _) = open_for_the_owls(["south", "west"])
    wait(6 * day)
    expect library.lend("c0", "ann").status() == 201
    wait(day)
    for barcode in ["c1", "c2"] {
      expect refusal(library.lend(barcode, "ann")) == "club_would_be_short"
    }

    library.clear_tasks(first)
    if joins_at is some(branch) { _ = library.join("bo", branch) }
    library.clear_tasks(second)
    plan = library.plan()
    sent = [1, 2].filter(at => plan.text_at("copies.{at}.branch") == "north")
    expect sent.size == 1 and day_in(plan, "copies.{sent[0]}.arrives") == 10
    if joins_at is none { expect library.lend("c{3 - sent[0]}", "ann").status() == 201 }
  })
}

test "when two branches race to ship a club's last copy, only one does" {
  with_server(() => {
    (library, _) = open_for_the_owls(["south", "west"])
    wait(6 * day)
    _ = library.lend("c0", "ann")
    wait(day)
    actions = simulate(only: [], () => tasks.map_index(2, i => {
      library.check_in("c{i + 1}", ["south", "west"][i]).text_at("action")
    }))

    expect actions.sorted() == ["lend", "ship"]
  })
}

test "a new reservation can't count on a copy leaving a shelf today" {
  (branch, first_day) = each(("north", 4), ("south", 0))
  with_server(() => {
    library = open_library(["south"])
    too_soon = library.reserve(1, 3, 20)
    expect refusal(too_soon) == "too_few_copies" and too_soon.contains("only 0")
    expect library.reserve(1, first_day, 20, branch).status() == 201
  })
}

test "a renewal can't count on a copy leaving a shelf today" {
  asks_on = each(27, 28)
  with_server(() => {
    (library, ann) = (open_library(["north", "south"]), sign_up("ann"))
    _ = library.lend("c0", "ann")
    expect library.reserve(1, 31, 31).status() == 201
    wait(asks_on * day)
    renewal = ann.post("/copies/c0/renewal", "")
    if asks_on == 27 {
      expect day_in(renewal, "due") == 48
    } else {
      expect refusal(renewal) == "club_would_be_short"
    }
  })
}

test "a short offer can't count on a copy leaving another shelf today" {
  checked_in_on = each(6, 7)
  with_server(() => {
    (library, _) = open_for_short_loans([])
    _ = library.add_copy("c1", "south")
    expect library.reserve(1, 10, 40).status() == 201
    _ = sign_up("ann")
    _ = library.join("ann", "north", min_days: "7")
    wait(checked_in_on * day)
    reply = library.check_in("c0", "north")
    if checked_in_on == 7 {
      expect reply.text_at("action") == "hold"
      return
    }

    expect offer_in(reply) == ("lend", "ann", 13, 20)
    wait(day)
    expect day_in(library.lend("c0", "ann"), "due") == 20
    expect library.plan().text_at("copies.1.branch") == "south"
  })
}
