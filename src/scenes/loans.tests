// Full loans and renewals.
import tasks
import server/scenarios { day, wait }
import ../main { with_server }
import ./helpers { appoint, brisk_policy, day_in, open_library, refusal, sign_up }

with scenarios

test "a copy is lent, renewed while there's time, and then gathered for a club" {
  with_server(() => {
    library = open_library(["south"], brisk_policy)
    (ann, bo) = (sign_up("ann"), sign_up("bo"))
    club = library.reserve(1, 12, 19, by: appoint(library.boss, "lee", "leader")).text_at("id")
    expect day_in(library.plan(), "copies.0.next_club.last_loan_day") == 2
    expect library.lend("c0", "nobody").text_at("error") == "unknown_reader"
    expect day_in(library.lend("c0", "ann"), "due") == 7
    expect library.plan().text_at("copies.0.borrower") == "ann"

    wait(2 * day)
    expect bo.post("/copies/c0/renewal", "").status() == 404
    expect day_in(ann.post("/copies/c0/renewal", ""), "due") == 9
    wait(day)
    expect ann.post("/copies/c0/renewal", "").text_at("error") == "club_would_be_short"

    wait(8 * day)  // It comes back two days late.
    shipped = library.check_in("c0", "south")
    expect shipped.text_at("action") == "ship" and shipped.text_at("copy.branch") == "north"
    wait(day)
    held = library.check_in("c0", "north")
    expect held.text_at("action") == "hold" and held.text_at("copy.for_reservation") == club
    expect library.lend("c0", "bo").text_at("error") == "club_would_be_short"
    expect library.lend_to_club("c0", "other").text_at("error") == "unknown_reservation"
    expect day_in(library.lend_to_club("c0", club), "due") == 19
    expect library.plan().int_at("reservations.0.collected") == 1
  })
}

test "when two loans race for the one spare copy, only one is made" {
  with_server(() => {
    library = open_library(["north", "north"], brisk_policy)
    _ = sign_up("ann")
    _ = library.reserve(1, 4, 19)
    statuses =
      simulate(only: [], () => tasks.map_index(2, i => library.lend("c{i}", "ann").status()))
    expect statuses.sorted() == [201, 409]
  })
}

test "a reader's own place in line doesn't stop their renewal, but one behind it does" {
  with_server(() => {
    (library, ann, bo) = (open_library(["north"]), sign_up("ann"), sign_up("bo"))
    _ = library.lend("c0", "ann")
    _ = library.join("ann", "north", by: ann)
    wait(10 * day)
    renewal = ann.post("/copies/c0/renewal", "")
    expect renewal.status() == 200 and day_in(renewal, "due") == 31
    expect ann.get("/titles/{library.title}").int_at("waiting.position") == 1

    _ = library.join("bo", "north", by: bo)
    wait(day)
    expect refusal(ann.post("/copies/c0/renewal", "")) == "readers_ahead"
  })
}
