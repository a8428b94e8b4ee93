// What survives crashes, power losses, disk faults and retries.
import tasks
import server/scenarios { Reply, day, power_loss, start, wait }
import ../main { with_server }
import ./helpers {
  brisk_policy, date_of, day_in, Library, open_library, open_with_an_offer, sign_up,
}

with scenarios

// This runs many times, each with a different crash, power loss or disk fault inside `simulate`.
test "whatever fails, an acknowledged reservation is kept and a retry doesn't make it twice" {
  with_server(() => {
    library = open_library(["north", "north", "north", "north"], brisk_policy)
    replies = simulate(() => tasks.map_index(2, i => library.with_key("key-{i}").reserve(1, 9, 19)))
    saved = library.plan()
    for reply in replies {
      if reply.end is :status(201) { expect saved.contains(reply.text_at("id")) }
    }

    for i in 0..2 {
      expect library.with_key("key-{i}").reserve(1, 9, 19).status() == 201
    }

    expect library.plan().int_at("reservations.size") == 2
  })
}

test "whatever fails, more time that was acknowledged is kept, and a retry doesn't add to it" {
  with_server(() => {
    (library, _) = open_with_an_offer()
    keyed = library.with_key("one")
    reply = simulate(() => keyed.extend("c0", "5"))
    saved = day_in(library.plan(), "copies.0.collect_by")
    expect saved == 12 or (saved == 7 and reply.end is not :status(200))
    expect keyed.extend("c0", "5").status() == 200
    expect day_in(library.plan(), "copies.0.collect_by") == 12
  })
}

// The desk's writes, each to the copy of the same position, as in c0 for a loan.
type DeskWrite = loan | club_loan | renewal | check_in

fn Library.send_with_key(self, write: DeskWrite, club: Str) -> Reply {
  keyed = @with_key(write.name)
  match write {
    :loan => keyed.lend("c0", "ann")
    :club_loan => keyed.lend_to_club("c1", club)
    :renewal => keyed.desk.post("/copies/c2/renewal", "")
    :check_in => keyed.check_in("c3", "south")
  }
}

// What the plan shows of the write's copy afterward.
fn recorded_as(write: DeskWrite) -> Text {
  match write {
    :loan => on_loan_as("c0", "ann", 8)
    :club_loan => on_loan_as("c1", "dee", 19)
    :renewal => on_loan_as("c2", "ann", 8)
    :check_in => `"c3","status":"at_branch","branch":"south"`
  }
}

fn on_loan_as(barcode: Str, borrower: Str, due: Int) -> Text {
  lent = `"` + barcode + `","status":"on_loan","branch":"north",`
  lent + `"borrower":"` + borrower + `","due":"` + date_of(due) + `"`
}

test "whatever fails, the desk's loans, renewals and check-ins are kept, and made once" {
  set_time_limit(5m)
  write = each(DeskWrite.all)
  with_server(() => {
    library = open_library(["north", "north", "north", "north"], brisk_policy)
    _ = sign_up("ann")
    for barcode in ["c2", "c3"] { _ = library.lend(barcode, "ann") }
    club = library.reserve(1, 1, 19).text_at("id")
    wait(day + 14h)  // It's 23:00 on day 1.
    before = library.plan().body

    // An impatient client sends it again before it has an answer.
    replies = simulate(() => tasks.map_index(2, _ => library.send_with_key(write, club)))
    saved = library.plan().body
    retry = library.send_with_key(write, club)
    after = library.plan().body
    expect retry.status() is 200 | 201 and after.contains(recorded_as(write))
    expect saved == before or saved == after
    for reply in replies {
      if reply.end is :status(200 | 201) { expect saved == after and reply.body == retry.body }
    }

    // A repeat changes nothing, even on the next day when the copy has moved on.
    wait(2h)
    if write is not :renewal { _ = library.check_in("c{Int(write)}", "north") }
    moved_on = library.plan().body
    power_loss()
    start([])
    expect library.send_with_key(write, club).body == retry.body
    expect library.plan().body == moved_on
  })
}

test "loans, offers, shipments and the waiting order survive a power loss" {
  with_server(() => {
    library = open_library(["north", "south", "south"], brisk_policy)
    for name in ["ann", "bo", "cy"] { _ = library.join(name, "north", by: sign_up(name)) }
    _ = library.reserve(1, 4, 19)
    _ = library.lend("c0", "ann")
    for barcode in ["c1", "c2"] {
      expect library.check_in(barcode, "south").text_at("action") == "ship"
    }

    before = library.plan().body

    power_loss()
    start([])
    expect library.plan().body == before
  })
}
