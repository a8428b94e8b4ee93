// These tests run the real server on a simulated network, disk and clock.
import tasks
import server/access_test { Customer }
import server/request_search
import server/scenarios { Reply, TestClient, anonymous, day, kill, power_loss, start, wait }
import server/two_worlds
import ./scenes/helpers {
  appoint, brisk_policy, date_of, day_in, Library, library_with_new_title, log_in, offer_in,
  open_for_short_loans, open_library, open_with_an_offer, refusal, sign_up,
}

with scenarios

const manager_settings: List<Text> = ["MANAGER_NAME=boss", "MANAGER_PASSWORD=boss password"]

// Runs a scene on a new server, whose manager is boss.
pub fn with_server(scene: fn(), settings: List<Text> = []) {
  scenarios.run(main, settings: manager_settings + settings, scene)
}

test "the desk gives a reader more time, and they borrow the copy on their new last day" {
  with_server(() => {
    (library, ann) = open_with_an_offer()
    wait(6 * day)
    reply = library.extend("c0", "5")
    expect reply.status() == 200 and reply.body == library.plan().json_at("copies.0")
    expect reply.text_at("for_reader") == "ann" and day_in(reply, "collect_by") == 12
    expect day_in(ann.get("/titles/{library.title}"), "waiting.offer.collect_by") == 12

    wait(6 * day)
    expect day_in(library.lend("c0", "ann"), "due") == 33
    expect library.plan().text_at("waiting.0.reader") == "bo"
  })
}

test "a reader who was given more time loses their place only once that's over" {
  with_server(() => {
    (library, ann) = open_with_an_offer()
    wait(6 * day)
    _ = library.extend("c0", "5")
    wait(6 * day)
    expect ann.get("/titles/{library.title}").int_at("waiting.position") == 1
    expect refusal(library.lend("c0", "bo")) == "set_aside"

    wait(day)
    expect ann.get("/me/titles").int_at("titles.size") == 0
    expect offer_in(library.check_in("c0", "north")) == ("lend", "bo", 20, none)
  })
}

test "more time adds up, is given once for each key, and outlasts a restart and a check-in" {
  with_server(() => {
    (library, _) = open_with_an_offer()
    wait(7 * day)
    keyed = library.with_key("one")
    for _ in 0..2 { expect day_in(keyed.extend("c0", "1"), "collect_by") == 8 }
    wait(day)
    expect library.extend("c0", "14").status() == 200

    kill()
    start([])
    wait(day)
    expect offer_in(library.check_in("c0", "north")) == ("lend", "ann", 22, none)
  })
}

test "only staff give more time, of 1 to 14 days, for a copy that exists" {
  with_server(() => {
    (library, ann) = open_with_an_offer()
    for bad in ["0", "15", "-1", "2.5", `"3"`, "null"] {
      expect library.extend("c0", bad).status() == 400
    }

    expect library.desk.post("/copies/c0/extension", `{}`).status() == 400
    for member in [ann, appoint(library.boss, "lee", "leader")] {
      expect member.post("/copies/c0/extension", `{"days":3}`).status() == 403
    }

    expect library.extend("c9", "3").status() == 404
    expect day_in(library.plan(), "copies.0.collect_by") == 7
  })
}

test "there's no more time for an offer that has run out, or a copy that's lent" {
  has_run_out = each(true, false)
  with_server(() => {
    (library, ann) = open_with_an_offer()
    wait(day)
    if has_run_out { wait(6 * day) } else { expect library.lend("c0", "ann").status() == 201 }
    wait(day)
    expect refusal(library.extend("c0", "3")) == "not_set_aside"
    expect ann.get("/titles/{library.title}").int_at("title.waiting") == 1
    expect library.plan().text_at("waiting.0.reader") == "bo"
  })
}

test "there's no more time for a copy that's on the open shelf, or held for a club" {
  with_server(() => {
    (library, _) = open_for_short_loans([])
    expect refusal(library.extend("c0", "3")) == "not_set_aside"
    expect library.check_in("c0", "north").text_at("action") == "hold"
    expect refusal(library.extend("c0", "3")) == "not_set_aside"
  })
}

test "a copy that's on its way to a reader has to arrive before they get more time" {
  with_server(() => {
    (library, _) = open_with_an_offer("south")
    expect library.plan().text_at("copies.0.status") == "in_transit"
    wait(day)
    expect refusal(library.extend("c0", "2")) == "not_set_aside"
    wait(2 * day)
    expect offer_in(library.check_in("c0", "south")) == ("lend", "ann", 10, none)
    expect day_in(library.extend("c0", "2"), "collect_by") == 12
  })
}

test "missing a later date at a branch that the reader has left doesn't cost their place" {
  with_server(() => {
    (library, ann) = open_with_an_offer()
    wait(day)
    expect library.join("ann", "south").status() == 204
    reply = library.extend("c0", "3")
    expect reply.text_at("branch") == "north" and day_in(reply, "collect_by") == 10
    wait(10 * day)
    seen = ann.get("/titles/{library.title}")
    expect seen.int_at("waiting.position") == 1 and not seen.contains("offer")
  })
}

test "more time is refused if a club needs the copy, or a short loan would be too short" {
  (first_day, due, error): (Int, Int?, Str) =
    each((43, none, "club_would_be_short"), (29, some(19), "too_few_days"))
  with_server(() => {
    (library, _) = (open_library(["north"]), sign_up("ann"))
    _ = library.reserve(1, first_day, 50)
    _ = library.join("ann", "north", min_days: "7")
    expect offer_in(library.check_in("c0", "north")) == ("lend", "ann", 7, due)
    before = library.plan().body
    expect refusal(library.extend("c0", "6")) == error and library.plan().body == before
    expect library.extend("c0", "5").body == library.plan().json_at("copies.0")
    expect day_in(library.plan(), "waiting.0.offer.collect_by") == 12
  })
}

test "when requests for more time race, they add up until the club would be short" {
  with_server(() => {
    (library, _) = open_with_an_offer()
    _ = library.reserve(1, 49, 50)
    statuses = simulate(only: [], () => tasks.map_index(3, _ => library.extend("c0", "5").status()))
    expect statuses.sorted() == [200, 200, 409]
    expect day_in(library.plan(), "copies.0.collect_by") == 17
  })
}

// This runs many times, each with a different crash, power loss or disk fault inside `simulate`.
test "whatever fails, an acknowledged reservation is kept and a retry doesn't make it twice" {
  with_server(() => {
    library = open_library(["north", "north", "north", "north"], brisk_policy)
    replies = simulate(() => tasks.map_index(2, i => library.with_key("key-{i}").reserve(1, 9, 19)))
    saved = library.plan()
    for reply in replies {
      if reply.end is :status(201) { expect saved.contains(reply.text_at("id")) }
    }

    for i in 0..2 {
      expect library.with_key("key-{i}").reserve(1, 9, 19).status() == 201
    }

    expect library.plan().int_at("reservations.size") == 2
  })
}

test "whatever fails, more time that was acknowledged is kept, and a retry doesn't add to it" {
  with_server(() => {
    (library, _) = open_with_an_offer()
    keyed = library.with_key("one")
    reply = simulate(() => keyed.extend("c0", "5"))
    saved = day_in(library.plan(), "copies.0.collect_by")
    expect saved == 12 or (saved == 7 and reply.end is not :status(200))
    expect keyed.extend("c0", "5").status() == 200
    expect day_in(library.plan(), "copies.0.collect_by") == 12
  })
}

// The desk's writes, each to the copy of the same position, as in c0 for a loan.
type DeskWrite = loan | club_loan | renewal | check_in

fn Library.send_with_key(self, write: DeskWrite, club: Str) -> Reply {
  keyed = @with_key(write.name)
  match write {
    :loan => keyed.lend("c0", "ann")
    :club_loan => keyed.lend_to_club("c1", club)
    :renewal => keyed.desk.post("/copies/c2/renewal", "")
    :check_in => keyed.check_in("c3", "south")
  }
}

// What the plan shows of the write's copy afterward.
fn recorded_as(write: DeskWrite) -> Text {
  match write {
    :loan => on_loan_as("c0", "ann", 8)
    :club_loan => on_loan_as("c1", "dee", 19)
    :renewal => on_loan_as("c2", "ann", 8)
    :check_in => `"c3","status":"at_branch","branch":"south"`
  }
}

fn on_loan_as(barcode: Str, borrower: Str, due: Int) -> Text {
  lent = `"` + barcode + `","status":"on_loan","branch":"north",`
  lent + `"borrower":"` + borrower + `","due":"` + date_of(due) + `"`
}

test "whatever fails, the desk's loans, renewals and check-ins are kept, and made once" {
  set_time_limit(5m)
  write = each(DeskWrite.all)
  with_server(() => {
    library = open_library(["north", "north", "north", "north"], brisk_policy)
    _ = sign_up("ann")
    for barcode in ["c2", "c3"] { _ = library.lend(barcode, "ann") }
    club = library.reserve(1, 1, 19).text_at("id")
    wait(day + 14h)  // It's 23:00 on day 1.
    before = library.plan().body

    // An impatient client sends it again before it has an answer.
    replies = simulate(() => tasks.map_index(2, _ => library.send_with_key(write, club)))
    saved = library.plan().body
    retry = library.send_with_key(write, club)
    after = library.plan().body
    expect retry.status() is 200 | 201 and after.contains(recorded_as(write))
    expect saved == before or saved == after
    for reply in replies {
      if reply.end is :status(200 | 201) { expect saved == after and reply.body == retry.body }
    }

    // A repeat changes nothing, even on the next day when the copy has moved on.
    wait(2h)
    if write is not :renewal { _ = library.check_in("c{Int(write)}", "north") }
    moved_on = library.plan().body
    power_loss()
    start([])
    expect library.send_with_key(write, club).body == retry.body
    expect library.plan().body == moved_on
  })
}

test "loans, offers, shipments and the waiting order survive a power loss" {
  with_server(() => {
    library = open_library(["north", "south", "south"], brisk_policy)
    for name in ["ann", "bo", "cy"] { _ = library.join(name, "north", by: sign_up(name)) }
    _ = library.reserve(1, 4, 19)
    _ = library.lend("c0", "ann")
    for barcode in ["c1", "c2"] {
      expect library.check_in(barcode, "south").text_at("action") == "ship"
    }

    before = library.plan().body

    power_loss()
    start([])
    expect library.plan().body == before
  })
}

// What a member may do with a title that only they and the staff should know of.
type Secret = loan | place | offer | reservation | club_loan

// Copy c0 is on the shelf at the north branch.
fn Library.make_secret(self, secret: Secret, member: TestClient, name: Str) -> Reply {
  reply = match secret {
    :loan => @lend("c0", name)
    :place | :offer => @join(name, "north", by: member)
    :reservation | :club_loan => @reserve(1, 0, 4, club: "{name}'s club", by: member)
  }

  expect reply.status() is 201 | 204
  if secret is :offer {
    expect @check_in("c0", "north").text_at("copy.for_reader") == name
  }

  if secret is :club_loan {
    expect @lend_to_club("c0", reply.text_at("id")).status() == 201
  }

  reply
}

// Bo's place in line, expected date and refusals have to depend on what others do, but not on who.
test "a member's replies are the same whoever else borrows, waits or reserves" {
  set_time_limit(5m)
  secret = each(Secret.all)
  two_worlds.run(with_server, worlds => {
    library = open_library(["north", "north", "south"], brisk_policy)
    [ann, cy, bo] = ["ann", "cy", "bo"].map(name => appoint(library.boss, name, "leader"))
      else panic("there are three")
    _ = library.lend("c1", "bo")
    _ = library.reserve(2, 19, 24, by: bo)
    _ = worlds.secretly_either(
      owner: ann,
      outsiders: [bo, anonymous()],
      () => library.make_secret(secret, ann, "ann"),
      () => library.make_secret(secret, cy, "cy"),
    )

    // A refusal could tell too, so Bo earns each one that depends on someone else.
    expect library.join("bo", "south", by: bo).status() == 204
    expect library.join("dee", "south").status() == 204
    expect library.reserve(3, 1, 2, by: bo).text_at("error") == "too_few_copies"
    expect bo.post("/copies/c1/renewal", "").text_at("error") == "readers_ahead"
    expect bo.post("/copies/c0/renewal", "").status() == 404
    for name in ["ann", "cy"] {
      expect library.join(name, "north", by: bo).status() == 404
      expect bo.delete("/titles/{library.title}/waiting/{name}").status() == 404
    }
  })
}

test "a reader who isn't waiting can't tell that there's a loan or a reservation at all" {
  set_time_limit(5m)
  secret: Secret = each(:loan, :reservation, :club_loan)
  tells: List<Str> = ["PUT /titles/:id/waiting/:name"]  // Joining gets them an expected date.
  two_worlds.run(with_server, except: tells, scene: worlds => {
    library = open_library(["north"], brisk_policy)
    (ann, bo) = (appoint(library.boss, "ann", "leader"), sign_up("bo"))
    _ = worlds.secretly(
      owner: ann,
      outsiders: [bo, anonymous()],
      () => library.make_secret(secret, ann, "ann"),
    )

    expect bo.post("/copies/c0/renewal", "").status() == 404
    expect library.reserve(1, 1, 2, by: bo).status() == 403
  })
}

// The next two tests find every route by themselves. Their customer is a club leader who also
// borrows and waits.
fn with_library(scene: fn()) {
  with_server(() => {
    _ = open_library([], brisk_policy)
    scene()
  })
}

fn set_up_customer(name: Str) -> Customer {
  (boss, desk) = (log_in("boss"), log_in("dee"))
  (leader, spare) = (appoint(boss, name, "leader"), log_in(name))
  library = library_with_new_title(boss, desk)
  barcodes = List.filled_by(4, at => "{library.title.first_bytes(30)}-{at}")
  for barcode in barcodes { _ = library.add_copy(barcode, "north") }
  _ = library.lend(barcodes[0], name)
  _ = leader.post("/copies/{barcodes[0]}/renewal", "")
  _ = library.lend_to_club(barcodes[1], library.reserve(2, 0, 4, by: leader).text_at("id"))
  _ = library.join(name, "north", by: leader)
  _ = library.check_in(barcodes[2], "north")
  _ = library.extend(barcodes[2], "1")
  Customer {
    people: [leader],
    staff: [boss, desk],
    staff_only: [
      "PUT /policy",
      "PUT /branches/:code",
      "PUT /members/:name/role",
      "POST /titles",
      "POST /titles/:id/copies",
      "DELETE /copies/:barcode",
      "POST /copies/:barcode/check-in",
      "POST /copies/:barcode/extension",
      "POST /copies/:barcode/loan",
      "POST /copies/:barcode/club-loan",
      "GET /titles/:id/plan",
      "GET /branches/:code/tasks",
    ],
    leavers: [(spare, spare.new_request("POST", "/logout", ""))],
  }
}

test "each route keeps members apart" {
  set_time_limit(5m)

  // The catalog is everyone's, and anyone may wait for a title or reserve it.
  access_test.run(with_library, set_up_customer, [
    :shared_reply("GET /titles"),
    :shared_input("GET /titles/:id", "id"),
    :shared_input("POST /titles/:id/reservations", "id"),
    :shared_input("PUT /titles/:id/waiting/:name", "id"),
    :shared_input("DELETE /titles/:id/waiting/:name", "id"),
    :shared_table("titles"),
  ])
}

test "no sequence of requests breaks a rule or causes a panic" (seed: request_search.Seed) {
  set_time_limit(5m)
  request_search.run(with_library, seed, set_up_customer)
}
