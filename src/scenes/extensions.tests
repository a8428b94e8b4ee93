// Giving a reader more time to collect.
import tasks
import server/scenarios { day, kill, start, wait }
import ../calendar { first_policy, Policy }
import ../main { with_server }
import ./helpers {
  appoint, day_in, offer_in, open_for_short_loans, open_library, open_with_an_offer, refusal,
  sign_up,
}

with scenarios

test "the desk gives a reader more time, and they borrow the copy on their new last day" {
  with_server(() => {
    (library, ann) = open_with_an_offer()
    wait(6 * day)
    reply = library.extend("c0", "5")
    expect reply.status() == 200 and reply.body == library.plan().json_at("copies.0")
    expect reply.text_at("for_reader") == "ann" and day_in(reply, "collect_by") == 12
    expect day_in(ann.get("/titles/{library.title}"), "waiting.offer.collect_by") == 12

    wait(6 * day)
    expect day_in(library.lend("c0", "ann"), "due") == 33
    expect library.plan().text_at("waiting.0.reader") == "bo"
  })
}

test "a reader who was given more time loses their place only once that's over" {
  with_server(() => {
    (library, ann) = open_with_an_offer()
    wait(6 * day)
    _ = library.extend("c0", "5")
    wait(6 * day)
    expect ann.get("/titles/{library.title}").int_at("waiting.position") == 1
    expect refusal(library.lend("c0", "bo")) == "set_aside"

    wait(day)
    expect ann.get("/me/titles").int_at("titles.size") == 0
    expect offer_in(library.check_in("c0", "north")) == ("lend", "bo", 20, none)
  })
}

test "more time adds up, is given once for each key, and outlasts a restart and a check-in" {
  with_server(() => {
    (library, _) = open_with_an_offer()
    wait(7 * day)
    keyed = library.with_key("one")
    for _ in 0..2 { expect day_in(keyed.extend("c0", "1"), "collect_by") == 8 }
    wait(day)
    expect library.extend("c0", "14").status() == 200

    kill()
    start([])
    wait(day)
    expect offer_in(library.check_in("c0", "north")) == ("lend", "ann", 22, none)
  })
}

test "only staff give more time, of 1 to 14 days, for a copy that exists" {
  with_server(() => {
    (library, ann) = open_with_an_offer()
    for bad in ["0", "15", "-1", "2.5", `"3"`, "null"] {
      expect library.extend("c0", bad).status() == 400
    }

    expect library.desk.post("/copies/c0/extension", `{}`).status() == 400
    for member in [ann, appoint(library.boss, "lee", "leader")] {
      expect member.post("/copies/c0/extension", `{"days":3}`).status() == 403
    }

    expect library.extend("c9", "3").status() == 404
    expect day_in(library.plan(), "copies.0.collect_by") == 7
  })
}

test "there's no more time for an offer that has run out, or a copy that's lent" {
  has_run_out = each(true, false)
  with_server(() => {
    (library, ann) = open_with_an_offer()
    wait(day)
    if has_run_out { wait(6 * day) } else { expect library.lend("c0", "ann").status() == 201 }
    wait(day)
    expect refusal(library.extend("c0", "3")) == "not_set_aside"
    expect ann.get("/titles/{library.title}").int_at("title.waiting") == 1
    expect library.plan().text_at("waiting.0.reader") == "bo"
  })
}

test "there's no more time for a copy that's on the open shelf, or held for a club" {
  with_server(() => {
    (library, _) = open_for_short_loans([])
    expect refusal(library.extend("c0", "3")) == "not_set_aside"
    expect library.check_in("c0", "north").text_at("action") == "hold"
    expect refusal(library.extend("c0", "3")) == "not_set_aside"
  })
}

test "a copy that's on its way to a reader has to arrive before they get more time" {
  with_server(() => {
    (library, _) = open_with_an_offer("south")
    expect library.plan().text_at("copies.0.status") == "in_transit"
    wait(day)
    expect refusal(library.extend("c0", "2")) == "not_set_aside"
    wait(2 * day)
    expect offer_in(library.check_in("c0", "south")) == ("lend", "ann", 10, none)
    expect day_in(library.extend("c0", "2"), "collect_by") == 12
  })
}

test "missing a later date at a branch that the reader has left doesn't cost their place" {
  with_server(() => {
    (library, ann) = open_with_an_offer()
    wait(day)
    expect library.join("ann", "south").status() == 204
    reply = library.extend("c0", "3")
    expect reply.text_at("branch") == "north" and day_in(reply, "collect_by") == 10
    wait(10 * day)
    seen = ann.get("/titles/{library.title}")
    expect seen.int_at("waiting.position") == 1 and not seen.contains("offer")
  })
}

test "an offer that was cut short costs no place, even once it's extended past her last day" {
  with_server(() => {
    (library, ann) = (open_library(["south"]), sign_up("ann"))
    owls = library.reserve(1, 41, 50).text_at("id")
    _ = library.join("ann", "north", by: ann)
    _ = library.join("bo", "north", by: sign_up("bo"))
    expect offer_in(library.check_in("c0", "south")) == ("ship", "ann", 10, none)
    wait(day)
    library.set_policy(Policy { ..first_policy, late_days: 9 })
    expect offer_in(library.check_in("c0", "north")) == ("lend", "ann", 8, none)
    expect library.desk.delete("/reservations/{owls}").status() == 204
    expect day_in(library.extend("c0", "5"), "collect_by") == 13

    wait(13 * day)
    seen = ann.get("/titles/{library.title}")
    expect seen.int_at("waiting.position") == 1 and not seen.contains("offer")
  })
}

test "more time is refused if a club needs the copy, or a short loan would be too short" {
  (first_day, due, error): (Int, Int?, Str) =
    each((43, none, "club_would_be_short"), (29, some(19), "too_few_days"))
  with_server(() => {
    (library, _) = (open_library(["north"]), sign_up("ann"))
    _ = library.reserve(1, first_day, 50)
    _ = library.join("ann", "north", min_days: "7")
    expect offer_in(library.check_in("c0", "north")) == ("lend", "ann", 7, due)
    before = library.plan().body
    expect refusal(library.extend("c0", "6")) == error and library.plan().body == before
    expect library.extend("c0", "5").body == library.plan().json_at("copies.0")
    expect day_in(library.plan(), "waiting.0.offer.collect_by") == 12
  })
}

test "when requests for more time race, they add up until the club would be short" {
  with_server(() => {
    (library, _) = open_with_an_offer()
    _ = library.reserve(1, 49, 50)
    statuses = simulate(only: [], () => tasks.map_index(3, _ => library.extend("c0", "5").status()))
    expect statuses.sorted() == [200, 200, 409]
    expect day_in(library.plan(), "copies.0.collect_by") == 17
  })
}
