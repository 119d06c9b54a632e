// Fresh Demo Tenants: an HTTP service that copies stories from a master dataset into private demos.
// Any number of copies can share the database. database.stet has the tables, and access.stet says
// who may do what. NOTES.md lists the rules that must always hold, and README.md what checks each.

import cores
import error
import keys
import settings
import system
import server/config
import server/db { Db, Tx }
import server/http
import server/slots { SlotTable, Slots }
import server/tables
import ./access { Login, Role }
import ./accounts
import ./changes
import ./database
import ./demo_records
import ./demos
import ./master
import ./resets
import ./restores
import ./stale
import ./stories

// Only a demo's routes reach its records, and only as its presenter. `under` and `whole` are
// the library's two ways to a demo's rows, so a new function in access.stet can't hand them out
// either.
claim never uses access.records_for_presenter except [
  demos.add_routes,
  resets.add_routes,
  changes.add_routes,
  demo_records.add_routes,
  restores.add_routes,
]

claim never uses tables.OfParent.under except [
  access.records_for_presenter,
  access.choices_for_presenter,
]

claim never uses tables.OfParent.whole except [access.choices_for_curator]

// The stale list relies on these handlers to revise each story that they change, so no other may
// write the master's records or a story's list. `delete_record` refuses one that a story needs.
claim never uses access.master_records_for_curator except [
  master.save_records,
  master.delete_record,
]

claim never uses access.story_records_for_curator except [stories.save_story]

// `whole` and `rows` are the library's two ways to the master's tables. So a new function in
// access.stet can't get round those claims, or a Curator's lock.
claim never uses tables.Shared.whole

claim never uses tables.Shared.rows except [
  access.master,
  access.master_for_curator,
  access.master_records,
  access.master_records_for_curator,
  access.stories,
  access.stories_for_curator,
  access.story_records,
  access.story_records_for_curator,
]

fn add_routes(edit router: http.Router<Login>) {
  accounts.add_routes(edit router)
  master.add_routes(edit router)
  stories.add_routes(edit router)
  demos.add_routes(edit router)
  resets.add_routes(edit router)
  changes.add_routes(edit router)
  demo_records.add_routes(edit router)
  restores.add_routes(edit router)
  stale.add_routes(edit router)
  router.health("/healthz", () => true)
}

// A write holds a database connection while it waits for its lock. So an account's writes past this
// many wait here instead, and leave the other connections to everyone else.
const max_writes_each = 3

data QueueWrites {}

QueueWrites is http.Order<Login> {
  fn answer(
    self,
    edit arrived: http.Arrived<Login>,
    steps: http.OrderSteps<Login>,
  ) -> http.Response {
    arrived.require_path()
    route = arrived.require_route()
    if route.method == "GET" { return arrived.run(steps, route) }
    login = arrived.caller() else return arrived.run(steps, route)
    slots.run_when_free(login.account, () => max_writes_each, 20s, () => arrived.run(steps, route))
      else fail error.new(429, "too many of your writes are waiting", code: "busy")
  }
}

// HOSTS lists the names that the server answers to, and DATABASE_URL names the database.
fn main() {
  system.private_file_modes()  // so that this machine's other users can't read what it saves
  host = settings.host("HOST") else "127.0.0.1"
  port = settings.port("PORT") else 8080
  admin_token = Keys.get("ADMIN_TOKEN") else fail config.invalid("ADMIN_TOKEN", "it isn't set")
  if not keys.has_min_size(admin_token, 16) {
    fail config.invalid("ADMIN_TOKEN", "it's under 16 bytes, so it could be guessed")
  }

  http_config = http.Config { max_body: 65_536, staff_role: Int(Role.curator) }

  // Check the settings first, since a migration can't be undone.
  http_config.validate(host)

  // Writes take turns by the locks in access.stet. Serializable would have presenters undo each
  // other's resets, since Postgres takes a read of many rows for a read of their whole table.
  var opened = db.open_from_settings(db.all_read_committed())
  opened.migrate<database.Migrations>()

  // Up to four cores serve requests. They share what's created above, and the database's
  // connections.
  with Slots = SlotTable.new() {
    cores.each(config.core_count(port), _ => {
      with Db = opened {
        http.serve(
          host,
          port,
          http_config,
          request => access.sign_in(request, admin_token),
          http.json_errors,
          add_routes,
          order: QueueWrites {},
        )
      }
    })
  }
}
