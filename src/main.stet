// A service that gathers a library's copies of a title for a book club's date, and keeps the
// waiting list moving meanwhile. NOTES.md lists what must never happen, and README.md says what
// stops each of those things.
import cores
import settings
import system
import tzdata
import zone
import server/auth
import server/config
import server/http
import server/members
import server/saved_state
import ./access { Role }
import ./accounts
import ./branch_tasks
import ./catalog
import ./clubs
import ./desk
import ./library
import ./readers
import ./state { database }

fn add_routes(edit router: http.Router<Text>) {
  accounts.add_routes(edit router)
  library.add_routes(edit router)
  catalog.add_routes(edit router)
  clubs.add_routes(edit router)
  desk.add_routes(edit router)
  branch_tasks.add_routes(edit router)
  readers.add_routes(edit router)
  router.health("/healthz", () => true)
}

fn sign_in(request: http.SignInRequest) -> auth.SignIn<Text> {
  members.identify_caller(request, database.members())
}

fn main() {
  system.private_file_modes()  // so that this machine's other users can't read what it saves
  host = settings.host("HOST") else "127.0.0.1"
  port = settings.port("PORT") else 8080
  time_zone = settings.parsed("TIME_ZONE", name => tzdata.load(name), "a name such as Europe/Paris")
    else zone.Zone.new_utc()
  http_config = http.Config { max_body: 65_536, staff_role: Role.desk.rank }

  // Check the settings first, since opening the data may upgrade it, and that can't be undone.
  http_config.validate(host)
  with settings.Given = settings.give(time_zone), saved_state.Store = database.open() {
    members.add_admin_from_env("MANAGER_NAME", "MANAGER_PASSWORD", database, Role.manager.rank)
    cores.each(config.core_count(port), _ => {
      http.serve(
        host,
        port,
        http_config,
        sign_in,
        http.coded_errors,
        add_routes,
        store: database.upkeep(),
      )
    })
  }
}
