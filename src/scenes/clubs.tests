// Clubs' reservations, when they can collect, and which of them goes short.
import tasks
import server/scenarios { day, kill, start, wait }
import ../calendar { first_policy, Policy }
import ../main { with_server }
import ./helpers { appoint, brisk_policy, day_in, Library, log_in, open_library, refusal, sign_up }

with scenarios

test "a leader reserves copies, and only they and the staff can see or cancel that" {
  with_server(() => {
    library = open_library(["north", "south"], brisk_policy)
    (lee, max) = (appoint(library.boss, "lee", "leader"), appoint(library.boss, "max", "leader"))
    expect library.reserve(2, 19, 24, by: sign_up("ann")).status() == 403
    expect library.reserve(0, 19, 24, by: lee).status() == 400
    expect library.reserve(2, 24, 19, by: lee).text_at("error") == "bad_dates"
    expect library.reserve(3, 19, 24, by: lee).text_at("message")
      == "only 2 can be gathered for those dates"

    path = "/reservations/{library.reserve(2, 19, 24, by: lee).text_at("id")}"
    expect max.get(path).status() == 404 and max.delete(path).status() == 404
    expect lee.get(path).int_at("at_the_branch") == 1 and lee.get(path).int_at("short") == 0
    _ = library.desk.delete("/copies/c0")
    expect library.desk.get(path).int_at("short") == 1
    expect lee.delete(path).status() == 204 and lee.get(path).status() == 404
  })
}

test "when two clubs race for the same copies, only one is confirmed" {
  with_server(() => {
    library = open_library(["north", "north"], brisk_policy)
    statuses =
      simulate(only: [], () => tasks.map_index(2, i => library.reserve(2, 4 + i, 19).status()))
    expect statuses.sorted() == [201, 409]
  })
}

test "a club can collect until the day that it was told, whatever the pickup days become" {
  with_server(() => {
    library = open_library(["north", "north"])
    club = library.reserve(2, 10, 38).text_at("id")
    wait(15 * day)
    library.set_policy(Policy { ..first_policy, pickup_days: 3 })
    expect day_in(library.desk.get("/reservations/{club}"), "collect_by") == 17
    wait(2 * day)
    expect library.lend_to_club("c0", club).status() == 201

    library.set_policy(Policy { ..first_policy, pickup_days: 14 })
    kill()
    start([])
    expect day_in(library.desk.get("/reservations/{club}"), "collect_by") == 17
    wait(day)
    expect refusal(library.lend_to_club("c1", club)) == "not_collection_day"
    expect day_in(library.reserve(1, 60, 90), "collect_by") == 74
  })
}

test "a club borrows what it reserved at its own branch, and that can't be renewed or lent on" {
  with_server(() => {
    (library, _) = (open_library(["north", "north", "south"]), sign_up("ann"))
    owls = library.reserve(1, 0, 20).text_at("id")
    expect refusal(library.lend_to_club("c2", owls)) == "wrong_branch"
    expect library.lend_to_club("c0", owls).status() == 201
    expect refusal(library.lend_to_club("c1", owls)) == "all_collected"
    expect refusal(library.desk.post("/copies/c0/renewal", "")) == "club_loan"
    expect refusal(library.desk.post("/copies/c1/renewal", "")) == "not_on_loan"
    expect refusal(library.lend("c0", "ann")) == "not_checked_in"
  })
}

test "a club that cancels keeps the copy that it has borrowed, and frees the one that's held" {
  with_server(() => {
    (library, _) = (open_library(["north", "north"]), sign_up("ann"))
    lee = appoint(library.boss, "lee", "leader")
    owls = library.reserve(2, 0, 20, by: lee).text_at("id")
    expect library.lend_to_club("c0", owls).status() == 201
    expect library.check_in("c1", "north").text_at("action") == "hold"
    expect lee.delete("/reservations/{owls}").status() == 204

    seen = lee.get("/titles/{library.title}")
    expect seen.int_at("reservations.size") == 0 and seen.int_at("loans.size") == 1
    expect seen.text_at("loans.0.barcode") == "c0" and day_in(seen, "loans.0.due") == 20
    expect refusal(lee.post("/copies/c0/renewal", "")) == "club_loan"
    expect library.desk.get("/branches/north/tasks").json_at("tasks.0.pull")
      == `[{"barcode":"c1","action":"lend"}]`
    expect day_in(library.lend("c1", "ann"), "due") == 21
  })
}

// Returns how many of the club's copies show as late, and how many as short.
fn Library.late_and_short(self, club: Str) -> (Int, Int) {
  shown = @desk.get("/reservations/{club}")
  (shown.int_at("late"), shown.int_at("short"))
}

test "a club keeps its copy after the first day of a later club that was confirmed before it" {
  owls_come = each(true, false)
  with_server(() => {
    library = open_library(["north", "north"])
    larks = library.reserve(1, 12, 40).text_at("id")
    owls = library.reserve(1, 10, 40).text_at("id")
    _ = library.desk.delete("/copies/c1")
    waits: List<Int> = if owls_come { [0, 12] } else { [0, 12, 5] }
    for days in waits {
      wait(days * day)
      expect library.late_and_short(owls) == (0, 0) and library.late_and_short(larks) == (0, 1)
    }

    expect refusal(library.lend_to_club("c0", larks)) == "club_would_be_short"
    if not owls_come { wait(day) }
    expect library.lend_to_club("c0", if owls_come { owls } else { larks }).status() == 201
  })
}

test "of two clubs with the same first day, the one that was confirmed last goes short" {
  with_server(() => {
    library = open_library(["north", "north"])
    larks = library.reserve(1, 10, 40).text_at("id")
    owls = library.reserve(1, 10, 40).text_at("id")
    _ = library.desk.delete("/copies/c1")
    for days in [0, 12] {
      wait(days * day)
      expect library.late_and_short(owls) == (0, 1) and library.late_and_short(larks) == (0, 0)
    }
  })
}

test "a club collects the copy at its branch, and a later club waits for the one that's late" {
  with_server(() => {
    var library = open_library(["north", "north"])
    _ = library.lend("c1", "dee")
    larks = library.reserve(1, 38, 60).text_at("id")
    owls = library.reserve(1, 31, 60).text_at("id")
    wait(37 * day)
    library.desk = log_in("dee")  // A session lasts for 30 days.
    expect library.check_in("c1", "south").text_at("action") == "ship"
    wait(day)
    expect library.late_and_short(larks) == (1, 0)
    expect library.lend_to_club("c0", owls).status() == 201
    wait(2 * day)
    expect library.check_in("c1", "north").text_at("action") == "hold"
    expect library.lend_to_club("c1", larks).status() == 201
  })
}

test "a copy that turns up at the wrong branch is held, if a club has to take back the other one" {
  bo_joins = each(true, false)
  with_server(() => {
    library = open_library(["south", "south"])
    library.set_policy(Policy { ..first_policy, late_days: 0, pickup_days: 2 })
    owls = library.reserve(1, 0, 20, "south").text_at("id")
    larks = library.reserve(1, 5, 5).text_at("id")
    _ = sign_up("ann")
    _ = library.join("ann", "south", min_days: "1")
    expect library.check_in("c1", "south").text_at("copy.for_reader") == "ann"
    expect library.check_in("c0", "south").text_at("action") == "hold"
    if bo_joins { _ = library.join("bo", "west", by: sign_up("bo")) }

    reply = library.check_in("c0", "north")
    expect reply.text_at("action") == "hold" and reply.text_at("copy.for_reservation") == larks
    expect library.late_and_short(owls) == (0, 0) and library.late_and_short(larks) == (0, 0)
    plan = library.plan()
    expect not plan.contains("offer") and plan.text_at("waiting.0.reader") == "ann"
  })
}
