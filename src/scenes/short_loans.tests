// Short loans, as offers and at the desk.
import tasks
import server/scenarios { day, kill, start, wait }
import ../calendar { first_policy, Policy }
import ../main { with_server }
import ./helpers { day_in, log_in, offer_in, open_for_short_loans, open_library, refusal, sign_up }

with scenarios

test "a reader says how few days they'd accept, and joining again replaces or clears that" {
  with_server(() => {
    (library, ann, bo) = (open_library([]), sign_up("ann"), sign_up("bo"))
    path = "/titles/{library.title}"
    expect library.join("ann", "north", min_days: "1", by: ann).status() == 204
    _ = library.join("bo", "north", by: bo)
    for bad in ["0", "366", "-1", "7.5", `"7"`, `""`, "true", "[7]"] {
      expect library.join("ann", "north", min_days: bad).status() == 400
    }

    expect ann.get(path).int_at("waiting.min_days") == 1 and not bo.get(path).contains("min_days")
    expect library.join("ann", "north", min_days: "365").status() == 204
    expect library.plan().int_at("waiting.0.min_days") == 365

    cleared = if each(true, false) {
      library.join("ann", "north", min_days: "null")
    } else {
      library.join("ann", "north", by: ann)
    }

    expect cleared.status() == 204 and not library.plan().contains("min_days")
    expect ann.get(path).int_at("waiting.position") == 1
  })
}

test "a held copy is offered for a short loan, and is lent until the day that the offer shows" {
  with_server(() => {
    (library, _) = open_for_short_loans([("ann", "null")])
    ann = log_in("ann")
    expect library.check_in("c0", "north").text_at("action") == "hold"
    for bad in ["0", "366", `"7"`] {
      expect library.join("ann", "north", min_days: bad).status() == 400
    }

    expect library.join("ann", "north", min_days: "7").status() == 204
    expect library.desk.get("/branches/north/tasks").json_at("tasks.0.pull")
      == `[{"barcode":"c0","action":"lend"}]`
    expect offer_in(library.check_in("c0", "north")) == ("lend", "ann", 7, 20)
    seen = ann.get("/titles/{library.title}")
    expect day_in(seen, "waiting.offer.collect_by") == 7 and day_in(seen, "waiting.offer.due") == 20

    wait(5 * day)
    expect day_in(library.lend("c0", "ann"), "due") == 20
    expect library.plan().int_at("waiting.size") == 0
    wait(5 * day)
    expect refusal(ann.post("/copies/c0/renewal", "")) == "club_would_be_short"
  })
}

test "a short offer goes to the first reader whom it suits, and the others keep their places" {
  checked_in_on = each(6, 7, 14)
  with_server(() => {
    (library, _) = open_for_short_loans([("ann", "null"), ("bo", "14"), ("cy", "7")])
    wait(checked_in_on * day)
    reply = library.check_in("c0", "north")
    match checked_in_on {
      6 => expect offer_in(reply) == ("lend", "bo", 6, 20)
      7 => expect offer_in(reply) == ("lend", "cy", 13, 20)
      else => expect reply.text_at("action") == "hold"
    }

    plan = library.plan()
    expect [0, 1, 2].map(at => plan.text_at("waiting.{at}.reader")) == ["ann", "bo", "cy"]
  })
}

test "if a full loan fits, the first reader is offered that, whatever anyone asked for" {
  with_server(() => {
    (library, owls) = open_for_short_loans([("ann", "null"), ("bo", "14"), ("cy", "7")])
    _ = library.desk.delete(owls)
    reply = library.check_in("c0", "north")
    expect reply.text_at("copy.for_reader") == "ann" and day_in(reply, "copy.collect_by") == 7
    expect not reply.contains(`"due"`) and not library.plan().contains(`"due"`)
  })
}

test "a short offer counts its days from when the copy is at the reader's own branch" {
  checked_in_on = each(3, 4)
  with_server(() => {
    (library, _) = open_for_short_loans([("bo", "14"), ("cy", "7")])
    _ = library.join("bo", "south", min_days: "14")
    wait(checked_in_on * day)
    reply = library.check_in("c0", "north")
    if checked_in_on == 4 {
      expect offer_in(reply) == ("lend", "cy", 11, 20)
      return
    }

    expect offer_in(reply) == ("ship", "bo", 6, 20) and day_in(reply, "copy.arrives") == 6
    wait(3 * day)
    expect offer_in(library.check_in("c0", "south")) == ("lend", "bo", 6, 20)
  })
}

test "a short offer is taken back for a new margin, and otherwise outlasts its club and a restart" {
  with_server(() => {
    (library, owls) = open_for_short_loans([("ann", "7")])
    expect offer_in(library.check_in("c0", "north")) == ("lend", "ann", 7, 20)
    wait(day)
    library.set_policy(Policy { ..first_policy, late_days: 10 })
    plan = library.plan()
    expect not plan.contains("offer") and plan.int_at("waiting.0.min_days") == 7
    expect offer_in(library.check_in("c0", "north")) == ("lend", "ann", 8, 17)

    expect library.desk.delete(owls).status() == 204
    kill()
    start([])
    wait(day)
    expect day_in(library.lend("c0", "ann"), "due") == 17
  })
}

test "missing a short offer costs no place, and clears min_days only after all the pickup days" {
  with_server(() => {
    (library, _) = open_for_short_loans([("ann", "7"), ("bo", "7")])
    expect offer_in(library.check_in("c0", "north")) == ("lend", "ann", 7, 20)
    wait(8 * day)

    // Another reader's change is the first to be saved, and the store's rules have to allow it.
    if each(true, false) {
      expect library.join("cy", "north", by: sign_up("cy")).status() == 204
    }

    seen = log_in("ann").get("/titles/{library.title}")
    expect seen.int_at("waiting.position") == 1 and not seen.contains("min_days")
    expect offer_in(library.check_in("c0", "north")) == ("lend", "bo", 13, 20)

    wait(6 * day)
    seen_by_bo = log_in("bo").get("/titles/{library.title}")
    expect seen_by_bo.int_at("waiting.position") == 2 and seen_by_bo.int_at("waiting.min_days") == 7
    expect library.check_in("c0", "north").text_at("action") == "hold"
  })
}

test "the desk makes a short loan to a reader who's there, unless it suits someone ahead" {
  with_server(() => {
    (library, _) = open_for_short_loans([("ann", "7")])
    _ = sign_up("bo")
    wait(2 * day)
    expect refusal(library.lend("c0", "bo", min_days: "18")) == "readers_ahead"

    _ = library.join("ann", "north", min_days: "null")
    for bad in ["0", "366", `"7"`] {
      expect library.lend("c0", "bo", min_days: bad).status() == 400
    }

    expect refusal(library.lend("c0", "bo")) == "readers_ahead"
    expect refusal(library.lend("c0", "bo", min_days: "null")) == "readers_ahead"
    expect refusal(library.lend("c0", "bo", min_days: "19")) == "club_would_be_short"
    loan = library.lend("c0", "bo", min_days: "18")
    expect loan.status() == 201 and day_in(loan, "due") == 20
  })
}

test "with no club, the desk's min_days changes nothing" {
  with_server(() => {
    (library, owls) = open_for_short_loans([("ann", "null")])
    _ = library.desk.delete(owls)
    _ = sign_up("bo")
    wait(2 * day)
    expect refusal(library.lend("c0", "bo", min_days: "18")) == "readers_ahead"
    _ = library.desk.delete("/titles/{library.title}/waiting/ann")
    expect day_in(library.lend("c0", "bo", min_days: "18"), "due") == 23
  })
}

test "when two short loans and an offer race for the one copy that can be spared, one gets it" {
  with_server(() => {
    library = open_library(["north", "north", "north"])
    _ = library.reserve(2, 5, 40)
    _ = library.reserve(1, 30, 40)
    for (name, min_days) in [("ann", "null"), ("bo", "null"), ("cy", "7")] {
      _ = sign_up(name)
      _ = library.join(name, "north", min_days: min_days)
    }

    got_it = simulate(only: [], () => tasks.map_index(3, i => {
      if i == 2 {
        return library.check_in("c2", "north").text_at("action") == "lend"
      }

      library.lend("c{i}", ["ann", "bo"][i], min_days: "7").status() == 201
    }))

    expect got_it.count(it => it) == 1
  })
}
