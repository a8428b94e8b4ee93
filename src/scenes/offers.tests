// How long an offer lasts, and when a club takes it back.
import server/scenarios { day, kill, start, wait }
import ../calendar { first_policy, Policy }
import ../main { with_server }
import ./helpers { brisk_policy, day_in, offer_in, open_library, open_with_an_offer, sign_up }

with scenarios

test "a copy whose van is early waits until the day that its reader was shown" {
  ann_comes = each(true, false)
  with_server(() => {
    (library, ann) = (open_library(["south"]), sign_up("ann"))
    _ = library.join("ann", "north", by: ann)
    _ = library.join("bo", "north", by: sign_up("bo"))
    expect offer_in(library.check_in("c0", "south")) == ("ship", "ann", 10, none)
    kill()
    start([])
    wait(day)
    expect offer_in(library.check_in("c0", "north")) == ("lend", "ann", 10, none)

    wait(9 * day)
    if ann_comes {
      expect day_in(library.lend("c0", "ann"), "due") == 31
      return
    }

    wait(day)
    expect ann.get("/me/titles").int_at("titles.size") == 0
    expect offer_in(library.check_in("c0", "north")) == ("lend", "bo", 18, none)
  })
}

test "a copy waits until the day that its reader was shown, if the pickup days have become fewer" {
  with_server(() => {
    (library, _) = open_with_an_offer("south")
    wait(day)
    library.set_policy(Policy { ..first_policy, pickup_days: 2 })
    wait(2 * day)
    expect offer_in(library.check_in("c0", "south")) == ("lend", "ann", 10, none)
  })
}

test "an offer that a club cuts short of its reader's last day doesn't cost their place" {
  with_server(() => {
    (library, ann) = (open_library(["south"]), sign_up("ann"))
    expect library.reserve(1, 41, 50).status() == 201
    _ = library.join("ann", "north", by: ann)
    _ = library.join("bo", "north", by: sign_up("bo"))
    expect offer_in(library.check_in("c0", "south")) == ("ship", "ann", 10, none)
    wait(day)
    library.set_policy(Policy { ..first_policy, late_days: 9 })
    expect offer_in(library.check_in("c0", "north")) == ("lend", "ann", 8, none)
    for days in [8, 2] {
      wait(days * day)
      seen = ann.get("/titles/{library.title}")
      expect seen.int_at("waiting.position") == 1 and not seen.contains("offer")
    }
  })
}

test "a late van doesn't take back the day that the desk gave a reader" {
  with_server(() => {
    (library, ann) = (open_library(["north", "south"]), sign_up("ann"))
    expect library.reserve(1, 30, 40).status() == 201
    _ = library.join("ann", "north", by: ann)
    expect offer_in(library.check_in("c0", "north")) == ("lend", "ann", 7, none)
    expect library.check_in("c1", "south").text_at("action") == "ship"
    expect day_in(library.extend("c0", "7"), "collect_by") == 14
    wait(4 * day)
    expect offer_in(library.check_in("c1", "north")) == ("lend", "ann", 14, none)
    wait(10 * day)
    expect ann.get("/titles/{library.title}").int_at("waiting.position") == 1
    wait(day)
    expect ann.get("/me/titles").int_at("titles.size") == 0
  })
}

test "a reader's next offer lasts until the day that the desk gave, and so does their place" {
  cause = each("a lost copy", "a check-in at another branch", "a mistyped policy")
  with_server(() => {
    (library, ann) = open_with_an_offer()
    _ = library.reserve(1, 90, 95)
    expect day_in(library.extend("c0", "14"), "collect_by") == 21
    match cause {
      "a lost copy" => {
        _ = library.desk.delete("/copies/c0")
        _ = library.add_copy("c0", "north")
      }
      "a check-in at another branch" => _ = library.check_in("c0", "south")
      else => for loan_days in [210, 21] {
        library.set_policy(Policy { ..first_policy, loan_days })
      }
    }

    expect library.join("ann", "north", by: ann).status() == 204
    expect offer_in(library.check_in("c0", "north")) == ("lend", "ann", 21, none)
    kill()
    start([])
    wait(14 * day)
    expect offer_in(library.check_in("c0", "north")) == ("lend", "ann", 21, none)
    wait(7 * day)
    expect ann.get("/titles/{library.title}").int_at("waiting.position") == 1
    wait(day)
    expect ann.get("/me/titles").int_at("titles.size") == 0
  })
}

test "a member's change is saved along with whatever time has ended for others" {
  with_server(() => {
    library = open_library(["north", "south", "north", "north"], brisk_policy)
    (ann, _, di) = (sign_up("ann"), sign_up("bo"), sign_up("di"))
    _ = library.reserve(1, 0, 0)
    for name in ["ann", "bo"] { _ = library.join(name, "north") }
    for (barcode, branch) in [("c0", "north"), ("c1", "south")] {
      _ = library.check_in(barcode, branch)
    }

    wait(3 * day)  // Ann hasn't come, Bo's copy hasn't arrived, and the club is over.
    expect library.join("di", "north", by: di).status() == 204
    expect ann.get("/me/titles").int_at("titles.size") == 0
    expect library.plan().int_at("reservations.size") == 0

    // Now a club turns out to need Bo's next copy.
    _ = library.reserve(2, 4, 5)
    expect library.check_in("c0", "north").text_at("copy.for_reader") == "bo"
    _ = library.desk.delete("/copies/c2")
    expect di.delete("/titles/{library.title}/waiting/di").status() == 204
    expect library.plan().text_at("waiting.0.reader") == "bo"
    expect not library.plan().contains("for_reader")
  })
}

test "a reader whose copy is taken back keeps their place, even if nothing is saved meanwhile" {
  cause = each("a lost copy", "a mistyped policy")
  with_server(() => {
    (library, ann) = (open_library(["north", "north"], brisk_policy), sign_up("ann"))
    _ = library.reserve(1, 0, 0)
    _ = library.reserve(2, 19, 24)
    _ = library.join("ann", "north", by: ann)
    expect day_in(library.check_in("c0", "north"), "copy.collect_by") == 2
    if cause == "a lost copy" {
      _ = library.desk.delete("/copies/c1")
    } else {
      library.set_policy(Policy { ..brisk_policy, loan_days: 70 })
    }

    expect library.lend("c0", "ann").text_at("error") == "club_would_be_short"
    wait(day)  // Today's club never came.
    if cause == "a mistyped policy" { library.set_policy(brisk_policy) }
    wait(2 * day)
    expect ann.get("/me/titles").int_at("titles.size") == 1
  })
}

test "a copy that turns up at the wrong branch goes to the reader whose own a club has taken back" {
  with_server(() => {
    (library, ann, bo) = (open_library(["south", "south"]), sign_up("ann"), sign_up("bo"))
    expect library.reserve(1, 0, 35, "south").status() == 201
    expect library.reserve(1, 38, 45).status() == 201
    _ = library.join("ann", "south", by: ann)
    expect library.check_in("c1", "south").text_at("copy.for_reader") == "ann"
    _ = library.join("bo", "north", by: bo)
    wait(5 * day)

    expect offer_in(library.check_in("c0", "north")) == ("lend", "ann", 7, none)
    seen = ann.get("/titles/{library.title}")
    expect seen.text_at("waiting.offer.barcode") == "c0"
    expect day_in(seen, "waiting.offer.collect_by") == 7
    expect not bo.get("/titles/{library.title}").contains("offer")
  })
}
