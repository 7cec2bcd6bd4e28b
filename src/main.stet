// A wildfire resource board. api/ has the routes, access.stet says who may use them, and state.stet
// has the data. NOTES.md lists what must never happen, and `State.rules` stops it.

import cores
import settings
import system
import server/auth
import server/config
import server/http
import server/jobs
import server/members
import server/saved_state
import ./api/accounts
import ./api/board
import ./api/claiming
import ./api/diverting
import ./api/fleet
import ./api/inbox
import ./api/map
import ./api/requests
import ./arrivals { Arrival }
import ./people { Person, administrator_rank }
import ./reports
import ./state { database }
import ./widening

// Only the route for arrivals can make an engine count as cover.
claim never uses Arrival.new except [reports.arrive_at_station]
claim never uses reports.arrive_at_station except [fleet.report_arrival]

fn add_routes(edit router: http.Router<Text>) {
  accounts.add_routes(edit router)
  map.add_routes(edit router)
  fleet.add_routes(edit router)
  requests.add_routes(edit router)
  inbox.add_routes(edit router)
  claiming.add_routes(edit router)
  diverting.add_routes(edit router)
  board.add_routes(edit router)
  router.background(() => {
    jobs.when_due(database, state => state.needs.times(it => it.widens), widening.on_time)
  })

  router.health("/healthz", () => true)
}

fn sign_in(request: http.SignInRequest) -> auth.SignIn<Text> {
  members.identify_caller(request, database.members())
}

// The administrator is also the first duty officer.
fn add_administrator() {
  members.add_admin_from_env_with(
    "ADMIN_NAME",
    "ADMIN_PASSWORD",
    database,
    role: administrator_rank,
    (draft, admin) => {
      draft.state.people.insert(admin.id, Person { name: admin.name, role: :duty_officer })
    },
  )
}

pub fn main() {
  system.private_file_modes()  // so that this machine's other users can't read what it saves
  host = settings.host("HOST") else "127.0.0.1"
  port = settings.port("PORT") else 8080
  http_config = http.Config {
    max_body: 65_536,
    staff_role: administrator_rank,
    logged_params: ["id", "name"],
  }

  // Check the settings first, since opening the data may upgrade it, and that can't be undone.
  http_config.validate(host)
  with saved_state.Store = database.open() {
    add_administrator()
    cores.each(config.core_count(port), _ => {
      http.serve(
        host,
        port,
        http_config,
        sign_in,
        http.coded_errors,
        add_routes,
        store: database.upkeep(),
      )
    })
  }
}
