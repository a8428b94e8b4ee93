// What the scenes share. A scene runs the real server on a simulated network, disk and clock, and
// counts its days from day 0, on which it starts.
import json
import time
import server/scenarios { Reply, TestClient, anonymous, as_user }
import ../calendar { first_policy, Policy }

pub fn sign_up(name: Str) -> TestClient {
  as_user(name).with_login(anonymous().post("/join", "name={name}&password={name}+password", :form))
}

pub fn log_in(name: Str) -> TestClient {
  as_user(name)
    .with_login(anonymous().post("/login", "name={name}&password={name}+password", :form))
}

pub fn set_role(by: TestClient, name: Str, role: Str) -> Reply {
  by.put("/members/{name}/role", json.object().put("role", role).finish())
}

pub fn appoint(boss: TestClient, name: Str, role: Str) -> TestClient {
  member = sign_up(name)
  expect set_role(boss, name, role).status() == 204
  member
}

// Its requests are about one title. The desk sends them, unless they say who they're `by`.
pub data Library { boss: TestClient, desk: TestClient, title: Text }

// A copy that's lent on day 0 is due on day 7, and can be counted on for day 10.
pub const brisk_policy = Policy { loan_days: 7, late_days: 2, transfer_days: 1, pickup_days: 2 }

// Sets up the branches north, south and west, and one title with a copy at each of `branches`. Its
// barcodes are c0, c1 and so on. The first policy has 21 loan, 7 late, 3 transfer and 7 pickup
// days.
pub fn open_library(branches: [Str], policy: Policy = first_policy) -> Library {
  boss = log_in("boss")
  for code in ["north", "south", "west"] { _ = boss.put("/branches/{code}", `{"name":"A branch"}`) }
  library = library_with_new_title(boss, appoint(boss, "dee", "desk"))
  library.set_policy(policy)
  for at, branch in branches { expect library.add_copy("c{at}", branch).status() == 201 }
  library
}

// Ann and then Bo join, and the only copy, c0 at north, is checked in for her.
pub fn open_with_an_offer(anns_branch: Str = "north") -> (Library, TestClient) {
  (library, ann) = (open_library(["north"]), sign_up("ann"))
  _ = library.join("ann", anns_branch, by: ann)
  _ = library.join("bo", "north", by: sign_up("bo"))
  expect library.check_in("c0", "north").text_at("copy.for_reader") == "ann"
  (library, ann)
}

// Copy c0 is at north, and the Owls have one copy confirmed there for days 30 to 40. The readers
// join at north, each with their `min_days`. Returns the Owls' path too.
pub fn open_for_short_loans(readers: [(Str, Str)]) -> (Library, Text) {
  library = open_library(["north"])
  owls = library.reserve(1, 30, 40).text_at("id")
  for (name, min_days) in readers {
    _ = sign_up(name)
    expect library.join(name, "north", min_days: min_days).status() == 204
  }

  (library, "/reservations/{owls}")
}

pub fn library_with_new_title(boss: TestClient, desk: TestClient, name: Str = "Emma") -> Library {
  added = desk.post("/titles", json.object().put("name", name).put("author", "Austen").finish())
  Library { boss, desk, title: added.text_at("id") }
}

// The same library, with another title as the one that requests are about.
pub fn Library.add_title(self, name: Str = "Emma") -> Library {
  library_with_new_title(@boss, @desk, name)
}

// The same library, whose desk sends this idempotency key.
pub fn Library.with_key(self, key: Str) -> Library {
  Library { ..self, desk: @desk.with_header("idempotency-key", key) }
}

pub fn Library.set_policy(self, policy: Policy) {
  expect @boss.put("/policy", json.encode(policy)).status() == 200
}

pub fn Library.add_copy(self, barcode: Str, branch: Str) -> Reply {
  body = json.object().put("barcode", barcode).put("branch", branch).finish()
  @desk.post("/titles/{@title}/copies", body)
}

pub fn Library.check_in(self, barcode: Str, branch: Str) -> Reply {
  @desk.post("/copies/{barcode}/check-in", json.object().put("branch", branch).finish())
}

pub fn Library.reserve(
  self,
  copies: Int,
  first_day: Int,
  last_day: Int,
  branch: Str = "north",
  club: Str = "Owls",
  by: TestClient? = none,
) -> Reply {
  body = json.object()
    .put("club", club)
    .put("branch", branch)
    .put("copies", copies)
    .put("first_day", date_of(first_day))
    .put("last_day", date_of(last_day))
  (by else @desk).post("/titles/{@title}/reservations", body.finish())
}

pub fn Library.lend_to_club(self, barcode: Str, reservation: Str) -> Reply {
  body = json.object().put("reservation", reservation).finish()
  @desk.post("/copies/{barcode}/club-loan", body)
}

// `min_days` is JSON, so that a test can send anything.
pub fn Library.join(
  self,
  reader: Str,
  branch: Str,
  min_days: Str? = none,
  by: TestClient? = none,
) -> Reply {
  body = with_min_days(json.object().put("branch", branch), min_days)
  (by else @desk).put("/titles/{@title}/waiting/{reader}", body)
}

// `min_days` is JSON, as for `join`.
pub fn Library.lend(self, barcode: Str, reader: Str, min_days: Str? = none) -> Reply {
  @desk.post("/copies/{barcode}/loan", with_min_days(json.object().put("reader", reader), min_days))
}

fn with_min_days(take body: json.Writer, min_days: Str?) -> Text {
  if min_days is some(days) { body.raw("min_days", days).finish() } else { body.finish() }
}

// `days` is JSON, so that a test can send anything.
pub fn Library.extend(self, barcode: Str, days: Str) -> Reply {
  @desk.post("/copies/{barcode}/extension", `{"days":` + days + "}")
}

pub fn Library.plan(self) -> Reply { @desk.get("/titles/{@title}/plan") }

pub fn refusal(reply: Reply) -> Text {
  expect reply.status() == 409
  reply.text_at("error")
}

// Returns a check-in's action and reader, the day of its `collect_by`, and a short offer's `due`.
pub fn offer_in(reply: Reply) -> (Text, Text, Int, Int?) {
  due: Int? = if reply.contains(`"due"`) { some(day_in(reply, "copy.due")) } else { none }
  (reply.text_at("action"), reply.text_at("copy.for_reader"), day_in(reply, "copy.collect_by"), due)
}

pub fn date_of(number: Int) -> Text {
  first = time.Date { year: 2027, month: 3, day: 1 }
  "{calendar.date(first.day_number() + number)}"
}

pub fn day_in(reply: Reply, field: Str) -> Int {
  shown = reply.text_at(field)
  List.filled_by(100, number => date_of(number)).find(shown) else panic("{shown} is far off")
}
