// The waiting list, its quota, expected dates and changing branch.
import tasks
import server/scenarios { Reply, day, wait }
import ../main { with_server }
import ./helpers {
  brisk_policy, day_in, log_in, offer_in, open_for_short_loans, open_library, open_with_an_offer,
  refusal, set_role, sign_up,
}

with scenarios

test "readers wait in order, and each sees only their own place and loans" {
  with_server(() => {
    library = open_library(["north"], brisk_policy)
    (ann, bo, cy) = (sign_up("ann"), sign_up("bo"), sign_up("cy"))
    _ = library.lend("c0", "cy")
    expect library.join("ann", "north", by: bo).status() == 404
    expect library.join("ann", "east", by: ann).text_at("error") == "unknown_branch"
    expect library.join("ann", "north", by: ann).status() == 204
    expect library.join("bo", "south").status() == 204
    expect day_in(cy.get("/me/titles"), "titles.0.loans.0.due") == 7
    expect cy.post("/copies/c0/renewal", "").text_at("error") == "readers_ahead"

    returned = library.check_in("c0", "north")
    expect returned.text_at("action") == "lend" and returned.text_at("copy.for_reader") == "ann"
    expect cy.get("/me/titles").int_at("titles.size") == 0
    expect day_in(ann.get("/me/titles"), "titles.0.waiting.offer.collect_by") == 2
    seen_by_bo = bo.get("/titles/{library.title}")
    expect seen_by_bo.int_at("waiting.position") == 2 and not seen_by_bo.contains("ann")
    expect library.lend("c0", "bo").text_at("error") == "set_aside"

    expect bo.delete("/titles/{library.title}/waiting/ann").status() == 404
    expect ann.delete("/titles/{library.title}/waiting/ann").status() == 204
    expect library.check_in("c0", "north").text_at("action") == "ship"
    expect library.plan().text_at("waiting.0.offer.status") == "in_transit"

    expect day_in(library.check_in("c0", "south"), "copy.collect_by") == 3
    wait(4 * day)
    expect bo.get("/me/titles").int_at("titles.size") == 0
  })
}

test "a reader whose offer has run out joins again at the back" {
  with_server(() => {
    library = open_library(["north"], brisk_policy)
    (ann, bo) = (sign_up("ann"), sign_up("bo"))
    _ = library.join("ann", "north", by: ann)
    _ = library.join("bo", "north", by: bo)
    _ = library.check_in("c0", "north")
    wait(3 * day)
    expect library.join("ann", "north", by: ann).status() == 204
    expect ann.get("/me/titles").int_at("titles.0.waiting.position") == 2
  })
}

test "a reader can wait for only so many titles" {
  with_server(() => {
    (library, ann) = (open_library([], brisk_policy), sign_up("ann"))
    for count in 1..=201 {
      reply = library.add_title().join("ann", "north", by: ann)
      expect reply.status() == if count <= 200 { 204 } else { 409 }
    }
  })
}

test "a place that has run out counts neither in the catalog nor toward the reader's quota" {
  where_counted = each("catalog", "quota")
  with_server(() => {
    (library, ann) = (open_library(["north"], brisk_policy), sign_up("ann"))
    _ = library.join("ann", "north", by: ann)
    _ = library.check_in("c0", "north")
    wait(3 * day)
    expect ann.get("/titles/{library.title}").int_at("title.waiting") == 0
    if where_counted == "catalog" {
      expect ann.get("/titles").int_at("titles.0.waiting") == 0
      return
    }

    for _ in 0..200 {
      expect library.add_title().join("ann", "north", by: ann).status() == 204
    }
  })
}

test "a check-in updates the readers' expected dates" {
  with_server(() => {
    library = open_library(["north"], brisk_policy)
    (ann, bo, _) = (sign_up("ann"), sign_up("bo"), sign_up("cy"))
    _ = library.lend("c0", "cy")
    _ = library.join("ann", "north", by: ann)
    _ = library.join("bo", "south", by: bo)
    expect day_in(library.plan(), "waiting.0.expected") == 7
    expect day_in(bo.get("/me/titles"), "titles.0.waiting.expected") == 15

    wait(2 * day)
    _ = library.check_in("c0", "north")
    expect day_in(library.plan(), "waiting.0.expected") == 2
    expect day_in(bo.get("/me/titles"), "titles.0.waiting.expected") == 10
  })
}

test "removing the only copy ends its loan, and leaves a reader their place with no dates" {
  with_server(() => {
    (library, bo, cy) = (open_library(["north"]), sign_up("bo"), sign_up("cy"))
    path = "/titles/{library.title}"
    expect library.lend("c0", "bo").status() == 201
    _ = library.join("cy", "north", by: cy)
    expect day_in(cy.get(path), "waiting.expected") == 21

    expect library.desk.delete("/copies/c0").status() == 204
    expect bo.get(path).int_at("loans.size") == 0
    expect cy.get(path).int_at("waiting.position") == 1 and not cy.get(path).contains("expected")
    expect bo.delete("{path}/waiting/bo").status() == 204  // He isn't on the list.
  })
}

test "expected dates count short loans, and show when each loan would be due" {
  with_server(() => {
    (library, _) = open_for_short_loans([("ann", "null"), ("bo", "7")])
    (bo, plan) = (log_in("bo"), library.plan())
    expect expected_in(plan, "waiting.0") == (40, 61) and expected_in(plan, "waiting.1") == (0, 20)
    expect expected_in(bo.get("/me/titles"), "titles.0.waiting") == (0, 20)
    _ = library.join("bo", "north", by: bo)
    expect expected_in(bo.get("/titles/{library.title}"), "waiting") == (61, 82)
    _ = library.desk.delete("/copies/c0")
    expect not library.plan().contains("expected")
  })
}

fn expected_in(reply: Reply, entry: Str) -> (Int, Int) {
  (day_in(reply, "{entry}.expected"), day_in(reply, "{entry}.expected_due"))
}

test "a reader can't keep her place by changing branch while a copy is waiting for her" {
  with_server(() => {
    (library, ann) = open_with_an_offer()
    wait(7 * day)
    before = library.plan().body
    moved = library.join("ann", "south", min_days: "5", by: ann)
    expect refusal(moved) == "set_aside" and moved.text_at("message").contains("ask the desk")
    expect library.plan().body == before

    expect library.join("ann", "north", min_days: "5", by: ann).status() == 204
    expect library.plan().int_at("waiting.0.min_days") == 5
    expect library.join("bo", "south", by: log_in("bo")).status() == 204
    wait(day)
    expect ann.get("/me/titles").int_at("titles.size") == 0
    expect library.join("ann", "south", by: ann).status() == 204
    expect library.plan().text_at("waiting.1.reader") == "ann"
  })
}

test "the desk can change a reader's branch, but she can't while a copy is on its way to her" {
  with_server(() => {
    (library, ann) = open_with_an_offer()
    wait(7 * day)
    expect library.join("ann", "south").status() == 204
    expect refusal(library.join("ann", "north", by: ann)) == "set_aside"
    expect library.join("ann", "south", by: ann).status() == 204
    wait(day)
    expect ann.get("/titles/{library.title}").int_at("waiting.position") == 1
    expect offer_in(library.check_in("c0", "north")) == ("ship", "ann", 18, none)

    wait(day)
    expect refusal(library.join("ann", "north", by: ann)) == "set_aside"
    expect ann.delete("/titles/{library.title}/waiting/ann").status() == 204
  })
}

test "a leader can't change their own branch while a copy is set aside for them, but staff can" {
  (role, status) = each(("leader", 409), ("desk", 204))
  with_server(() => {
    (library, ann) = open_with_an_offer()
    _ = set_role(library.boss, "ann", role)
    expect library.join("ann", "south", by: ann).status() == status
  })
}

test "a reader can change branch again once her offer has ended, even if nothing has saved that" {
  with_server(() => {
    (library, ann) = open_with_an_offer("south")
    wait(4 * day)  // The van hasn't come.
    expect library.join("ann", "west", by: ann).status() == 204
    expect ann.get("/titles/{library.title}").int_at("waiting.position") == 1
  })
}

test "when a reader's change of branch races a check-in, her copy goes to the branch on her entry" {
  with_server(() => {
    (library, ann) = (open_library(["north"]), sign_up("ann"))
    _ = library.join("ann", "north", by: ann)
    replies = simulate(only: [], () => tasks.map_index(2, i => {
      if i == 0 { library.join("ann", "south", by: ann) } else { library.check_in("c0", "north") }
    }))

    branch = library.plan().text_at("waiting.0.branch")
    expect replies[0].status() == if branch == "south" { 204 } else { 409 }
    expect replies[1].text_at("copy.branch") == branch
  })
}
