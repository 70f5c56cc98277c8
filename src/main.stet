// A service that counts each of a meter's usage records once, and bills a late one as an
// adjustment. NOTES.md lists what must always hold, and `State.rules` enforces it on every change.

import cores
import settings
import system
import server/auth
import server/config
import server/http
import server/members
import server/saved_state
import server/saved_state_disk
import ./access
import ./calendar
import ./console
import ./corrections
import ./customers
import ./explanations
import ./invoice_proof
import ./invoices
import ./periods
import ./privacy
import ./refusals
import ./staff
import ./state { database }
import ./statements
import ./uploads

fn add_routes(edit router: http.Router<Text>) {
  // No route or job moves a cutoff. Only CUTOFF_HOURS does, as the server starts.
  claim never uses calendar.Calendar.set_grace

  // `State.rules` would let any of an operator's routes close several periods.
  claim never uses calendar.Calendar.confirm except [periods.confirm]

  staff.add_routes(edit router)
  console.add_routes(edit router)
  customers.add_routes(edit router)
  uploads.add_routes(edit router)
  corrections.add_routes(edit router)
  periods.add_routes(edit router)
  statements.add_routes(edit router)
  invoices.add_routes(edit router)
  explanations.add_routes(edit router)
  refusals.add_routes(edit router)
  router.health("/healthz", () => true)
}

fn sign_in(request: http.SignInRequest) -> auth.SignIn<Text> {
  members.identify_caller(request, database.members())
}

// Returns none if the setting is missing or blank.
fn given_grace() -> Duration? {
  if (try settings.text("CUTOFF_HOURS")).is_blank() { return none }
  1h * try settings.int("CUTOFF_HOURS", 0, 24 * 366)
}

fn main() {
  system.private_file_modes()  // so that this machine's other users can't read what it saves
  host = settings.host("HOST") else "127.0.0.1"
  port = settings.port("PORT") else 8080
  grace = given_grace()
  http_config = http.Config {
    max_body: 65_536,
    staff_role: access.billing_role,
    logged_params: ["meter", "id"],
  }

  // Check the settings first, since opening the data may upgrade it, and that can't be undone.
  http_config.validate(host)
  with saved_state.Store = saved_state_disk.open(database) {
    members.add_admin_from_env("OPERATOR_NAME", "OPERATOR_PASSWORD", database, access.operator_role)
    periods.set_grace(grace)
    cores.each(config.core_count(port), _ => {
      http.serve(
        host,
        port,
        http_config,
        sign_in,
        http.coded_errors,
        add_routes,
        store: database.upkeep(),
      )
    })
  }
}
