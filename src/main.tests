// How a scene starts the real server, and the two tests that try every route. The other scenes are
// in src/scenes, by subject.
import server/access_test { Customer }
import server/request_search
import server/scenarios
import ./scenes/helpers { appoint, brisk_policy, library_with_new_title, log_in, open_library }

with scenarios

const manager_settings: List<Text> = ["MANAGER_NAME=boss", "MANAGER_PASSWORD=boss password"]

// Runs a scene on a new server, whose manager is boss.
pub fn with_server(scene: fn(), settings: List<Text> = []) {
  scenarios.run(main, settings: manager_settings + settings, scene)
}

// The next two tests find every route by themselves. Their customer is a club leader who also
// borrows and waits.
fn with_library(scene: fn()) {
  with_server(() => {
    _ = open_library([], brisk_policy)
    scene()
  })
}

fn set_up_customer(name: Str) -> Customer {
  (boss, desk) = (log_in("boss"), log_in("dee"))
  (leader, spare) = (appoint(boss, name, "leader"), log_in(name))
  library = library_with_new_title(boss, desk)
  barcodes = List.filled_by(4, at => "{library.title.first_bytes(30)}-{at}")
  for barcode in barcodes { _ = library.add_copy(barcode, "north") }
  _ = library.lend(barcodes[0], name)
  _ = leader.post("/copies/{barcodes[0]}/renewal", "")
  _ = library.lend_to_club(barcodes[1], library.reserve(2, 0, 4, by: leader).text_at("id"))
  _ = library.join(name, "north", by: leader)
  _ = library.check_in(barcodes[2], "north")
  _ = library.extend(barcodes[2], "1")
  Customer {
    people: [leader],
    staff: [boss, desk],
    staff_only: [
      "PUT /policy",
      "PUT /branches/:code",
      "PUT /members/:name/role",
      "POST /titles",
      "POST /titles/:id/copies",
      "DELETE /copies/:barcode",
      "POST /copies/:barcode/check-in",
      "POST /copies/:barcode/extension",
      "POST /copies/:barcode/loan",
      "POST /copies/:barcode/club-loan",
      "GET /titles/:id/plan",
      "GET /branches/:code/tasks",
    ],
    leavers: [(spare, spare.new_request("POST", "/logout", ""))],
  }
}

test "each route keeps members apart" {
  set_time_limit(5m)

  // The catalog is everyone's, and anyone may wait for a title or reserve it.
  access_test.run(with_library, set_up_customer, [
    :shared_reply("GET /titles"),
    :shared_input("GET /titles/:id", "id"),
    :shared_input("POST /titles/:id/reservations", "id"),
    :shared_input("PUT /titles/:id/waiting/:name", "id"),
    :shared_input("DELETE /titles/:id/waiting/:name", "id"),
    :shared_table("titles"),
  ])
}

test "no sequence of requests breaks a rule or causes a panic" (seed: request_search.Seed) {
  set_time_limit(5m)
  request_search.run(with_library, seed, set_up_customer)
}
