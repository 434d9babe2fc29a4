// A service that admits shops to a meal voucher network. NOTES.md lists the rules that must always
// hold, and state.stet has the stored data.
import cores
import settings
import system
import server/auth
import server/config
import server/http
import server/members
import server/saved_state
import server/saved_state_disk
import ./access { Role }
import ./accounts
import ./payments
import ./rulebook
import ./shops
import ./state { database }
import ./statements
import ./summaries
import ./terminals

fn add_routes(edit router: http.Router<Text>) {
  accounts.add_routes(edit router)
  rulebook.add_routes(edit router)
  shops.add_routes(edit router)
  summaries.add_routes(edit router)
  terminals.add_routes(edit router)
  payments.add_routes(edit router)
  statements.add_routes(edit router)
  router.health("/healthz", () => true)
}

fn sign_in(request: http.SignInRequest) -> auth.SignIn<Text> {
  members.identify_caller(request, database.members())
}

pub fn main() {
  system.private_file_modes()  // so that this machine's other users can't read what it saves
  host = settings.host("HOST") else "127.0.0.1"
  port = settings.port("PORT") else 8080
  http_config = http.Config { max_body: 65_536, staff_role: Role.admin.rank }

  // Check the settings first, since opening the data may upgrade it, and that can't be undone.
  http_config.validate(host)
  with saved_state.Store = saved_state_disk.open(database) {
    members.add_admin_from_env("ADMIN_NAME", "ADMIN_PASSWORD", database, access.chief_rank)
    cores.each(config.core_count(port), _ => {
      http.serve(
        host,
        port,
        http_config,
        sign_in,
        http.coded_errors,
        add_routes,
        store: database.upkeep(),
      )
    })
  }
}
