// Counts the members in the chamber, rings the bell when a sitting loses its quorum, and keeps the
// day's record. NOTES.md lists the rules that must always hold.

import cores
import settings
import system
import tzdata
import zone { Zone }
import server/auth
import server/config
import server/http
import server/members
import server/saved_state
import server/saved_state_disk
import ./access { Role }
import ./accounts
import ./board
import ./clerk
import ./clerk_page
import ./doors
import ./pages
import ./record
import ./refusals { Ledger, Refusals }
import ./roll_call
import ./sittings
import ./speaker
import ./state { database }
import ./stopwatch { Timekeeper }
import ./swipes
import ./timer

const store_options: saved_state.Options = saved_state.Options {
  // The board and the Speaker's page are in browsers, so a session is a cookie. It lasts a year, so
  // that a screen that stays on isn't logged out every month.
  members: members.Options { token_transport: :cookie, lifetime: 24h * 365 },

  // A door's swipes have to count, however many it has sent. The keys are on disk, for a day.
  max_idempotency_keys_per_caller: system.no_limit,
}

fn add_routes(edit router: http.Router<Text>) {
  accounts.add_routes(edit router)
  board.add_routes(edit router)
  clerk.add_routes(edit router)
  clerk_page.add_routes(edit router)
  doors.add_routes(edit router)
  pages.add_routes(edit router)
  record.add_routes(edit router)
  roll_call.add_routes(edit router)
  sittings.add_routes(edit router)
  speaker.add_routes(edit router)
  swipes.add_routes(edit router)
  timer.add_tasks(edit router)
  router.health("/healthz", () => true)
}

fn sign_in(request: http.SignInRequest) -> auth.SignIn<Text> {
  members.identify_caller(request, database.members())
}

pub fn main() {
  system.private_file_modes()  // so that this machine's other users can't read what it saves
  host = settings.host("HOST") else "127.0.0.1"
  port = settings.port("PORT") else 8080
  local =
    settings.parsed("TIME_ZONE", tzdata.load, "a zone such as Europe/Oslo") else Zone.new_utc()
  http_config = http.Config { max_body: 65_536, staff_role: Role.admin.rank, logged_params: ["id"] }

  // Check the settings first, since opening the data may upgrade it, and that can't be undone.
  http_config.validate(host)
  with saved_state.Store = saved_state_disk.open(database, store_options),
      settings.Given = settings.give(local),
      Refusals = Ledger(),
      Timekeeper = stopwatch.start() {
    members.add_admin_from_env("ADMIN_NAME", "ADMIN_PASSWORD", database, Role.admin.rank)
    cores.each(config.core_count(port), _ => {
      http.serve(
        host,
        port,
        http_config,
        sign_in,
        accounts.respond_to_failure,
        add_routes,
        store: database.upkeep(),
      )
    })
  }
}
