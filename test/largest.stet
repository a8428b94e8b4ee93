// Runs the built server on titles that fill every quota, and checks that they're really on the
// disk. It starts in an empty folder, with the program's path in PROGRAM and its address in URL.
import error
import exec
import json
import settings
import tasks
import time
import web

const branches = 8
const readers = 500
const clubs = 24
const club_size = 50
const last_reader = "r499"  // No copy is left to set aside for them, so they can change branch.
const password = "a long password"

fn start() -> exec.Child {
  program = settings.program("PROGRAM") else panic("PROGRAM isn't set")
  options = exec.Start {
    output: :pipe,
    error: :file("server.log", :append),
    env: [
      exec.Variable { name: "MANAGER_NAME", value: "boss" },
      exec.Variable { name: "MANAGER_PASSWORD", value: password },
    ],
    overrides: exec.any_environment(),
  }

  :started(server) = exec.start(program, options) else panic("the server didn't start")
  if Exec.stream(server, :output)?.next() is none { panic("the server didn't start") }
  server
}

fn post(api: web.Client, path: Url, take body: json.Writer) -> json.Doc {
  api.post(path, :json(body.finish())).json()
}

fn put(api: web.Client, path: Url, take body: json.Writer) {
  _ = api.request(path, web.Request { method: "PUT", body: :json(body.finish()) })
}

fn timed_get(api: web.Client, what: Str, path: Url) -> json.Doc {
  began = Clock.monotonic()
  reply = api.get(path).json()
  Console.print("{what}: {Clock.monotonic() - began}")
  reply
}

fn login(name: Str) -> json.Writer { json.object().put("name", name).put("password", password) }

fn days_from_now(days: Int) -> time.Date { time.date(Clock.now() + days * 24h) }

// The clubs come in waves, each of which takes as many of the copies as it can.
fn add_full_title(api: web.Client, shelf: Str, copies: Int, start: Int = 10) -> Text {
  id = post(api, "/titles", json.object().put("name", "Emma").put("author", "Austen"))
    .at("id")
    .text()
  for at in 0..copies {
    new_copy = json.object().put("barcode", "{shelf}-{at}").put("branch", "b{at % branches}")
    _ = post(api, "/titles/{id}/copies", new_copy)
  }

  for at in 0..clubs {
    first_day = start + 40 * (at / (copies / club_size)) + at % 6
    reservation = json.object()
      .put("club", "Club {at}")
      .put("branch", "b{at % branches}")
      .put("copies", club_size)
      .put("first_day", days_from_now(first_day))
      .put("last_day", days_from_now(first_day + 20))
    _ = post(api, "/titles/{id}/reservations", reservation)
  }

  for at in 0..readers {
    put(api, "/titles/{id}/waiting/r{at}", json.object().put("branch", "b{at % branches}"))
  }

  id
}

fn check_plan(api: web.Client, id: Str) {
  plan = timed_get(api, "plan", "/titles/{id}/plan")
  waiting = plan.at("waiting").items().map(waiter => waiter.at("expected").text())
  if waiting.size != readers { panic("a reader is lost") }
  short = plan.at("reservations").items().map(club => club.at("short").int())
  if short != List.filled(clubs, 0) { panic("a club is short") }
}

fn set_policy(api: web.Client, loan_days: Int, transfer_days: Int) {
  policy = json.object()
    .put("loan_days", loan_days)
    .put("late_days", 7)
    .put("transfer_days", transfer_days)
    .put("pickup_days", 7)
  put(api, "/policy", policy)
}

// Asks for the most days, and then for one more, for each copy that's waiting for a reader.
// Returns how many of those are given.
fn extend_all(api: web.Client, id: Str) -> Int {
  copies = api.get("/titles/{id}/plan").json()
  var given = 0, refused = 0
  began = Clock.monotonic()
  for item in copies.at("copies").items() {
    if item.at("for_reader").opt_text() is none or item.at("status").text() != "at_branch" {
      continue
    }

    path: Url = "/copies/{item.at("barcode").text()}/extension"
    for days in [14, 1] {
      _ = post(api, path, json.object().put("days", days)) catch error.Error { code: "409", .. } {
        refused += 1
        continue
      }

      given += 1
    }
  }

  each_one = (Clock.monotonic() - began) / (given + refused)
  Console.print("each extension, of which {given} were given and {refused} refused: {each_one}")
  given
}

// Every copy is set aside, and the clubs can spare only some of them for two more weeks.
fn check_more_time(api: web.Client, reader: web.Client) {
  id = add_full_title(api, "more", 300, start: 50)
  for at in 0..300 {
    _ = post(api, "/copies/more-{at}/check-in", json.object().put("branch", "b{at % branches}"))
  }

  if not (300 < extend_all(api, id) < 600) { panic("all or none are given two weeks") }
  began = Clock.monotonic()
  put(reader, "/titles/{id}/waiting/{last_reader}", json.object().put("branch", "b1"))
  Console.print("a reader's change after those: {Clock.monotonic() - began}")
  check_plan(api, id)
}

// Longer transfers make today the first club's last day to ship, when everything is planned twice.
fn check_last_day_to_ship(api: web.Client) {
  id = add_full_title(api, "last", 300)
  set_policy(api, loan_days: 21, transfer_days: 10)
  check_plan(api, id)
  _ = timed_get(api, "tasks on a last day to ship", "/branches/b1/tasks")
  began = Clock.monotonic()
  for at in 0..300 {
    _ = post(api, "/copies/last-{at}/check-in", json.object().put("branch", "b{at % branches}"))
  }

  Console.print("each check-in on that day: {(Clock.monotonic() - began) / 300}")
  check_plan(api, id)
}

// Every reader but the first takes a short loan, so each offer passes someone over. No full loan
// fits before the last club, and each due date takes the longest search.
fn check_short_loans(api: web.Client) {
  set_policy(api, loan_days: 365, transfer_days: 3)
  id = add_full_title(api, "short", 300)
  for at in 1..readers {
    entry = json.object().put("branch", "b{at % branches}").put("min_days", 1 + at % 9)
    put(api, "/titles/{id}/waiting/r{at}", entry)
  }

  check_plan(api, id)
  _ = timed_get(api, "tasks with short loans", "/branches/b1/tasks")
  lent = Clock.monotonic()
  loan = post(api, "/copies/short-7/loan", json.object().put("reader", "r0").put("min_days", 1))
  Console.print("a short loan at the desk: {Clock.monotonic() - lent}")
  if loan.at("due").text() > "{days_from_now(20)}" { panic("the loan isn't short") }
  put(api, "/titles/{id}/waiting/r0", json.object().put("branch", "b0"))  // back on the list

  began = Clock.monotonic()
  var offers = 0
  for at in 8..300 {
    branch = json.object().put("branch", "b{at % branches}")
    reply = post(api, "/copies/short-{at}/check-in", branch)
    if reply.at("copy").at("due").opt_text() is not none { offers += 1 }
  }

  Console.print(
    "each check-in, of which {offers} made short offers: {(Clock.monotonic() - began) / 292}"
  )
  if offers == 0 { panic("no short loan is offered") }

  // Each is due within the pickup days, so it already lasts as long as its `min_days` allows.
  if extend_all(api, id) > 0 { panic("a short loan is cut shorter") }
  check_plan(api, id)
}

fn main() {
  url = settings.url("URL") else panic("URL isn't set")
  var api = web.Client { site: web.site(url) }, server = start()

  // Hashing the passwords takes most of this script's time, so four readers sign up at once.
  _ = tasks.map_index(4, first => {
    for at in first..readers by 4 { _ = post(api, "/join", login("r{at}")) }
  })

  api.auth = web.bearer_from_secret(post(api, "/login", login("boss")).at("token").text(), url)
  for at in 0..branches {
    put(api, "/branches/b{at}", json.object().put("name", "Branch {at}"))
  }

  titles = [add_full_title(api, "many", 300), add_full_title(api, "few", 60)]

  _ = timed_get(api, "tasks", "/branches/b0/tasks")
  began = Clock.monotonic()
  for at in 0..300 {
    _ = post(api, "/copies/many-{at}/check-in", json.object().put("branch", "b0"))
  }

  Console.print("each check-in: {(Clock.monotonic() - began) / 300}")

  // The store compares a member's change with the whole title, which it doesn't do for staff.
  var reader = web.Client { site: web.site(url) }
  session = post(api, "/login", login(last_reader))
  reader.auth = web.bearer_from_secret(session.at("token").text(), url)
  joined = Clock.monotonic()
  for at in 0..20 {
    entry = json.object().put("branch", "b{at % branches}")
    put(reader, "/titles/{titles[0]}/waiting/{last_reader}", entry)
  }

  Console.print("each reader's change: {(Clock.monotonic() - joined) / 20}")

  _ = exec.stop(server, :kill, 0s)
  server = start()
  for id in titles { check_plan(api, id) }
  check_more_time(api, reader)
  check_last_day_to_ship(api)
  check_short_loans(api)
  if exec.stop(server, :term, 10s) is not :exited(0) { panic("the server didn't stop cleanly") }
}
