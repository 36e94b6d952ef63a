// A service that keeps the changing names of a museum's insect specimens. catalog.stet has the
// records, and state.stet has the rules on every change. NOTES.md lists what must always hold.
import cores
import settings
import system
import server/auth
import server/config
import server/http
import server/members
import server/rules
import server/saved_state
import ./accounts
import ./batches
import ./citations
import ./histories
import ./records
import ./refusals
import ./roles { Role }
import ./state { database }

fn add_routes(edit router: http.Router<Text>) {
  accounts.add_routes(edit router)
  records.add_routes(edit router)
  batches.add_routes(edit router)
  histories.add_routes(edit router)
  citations.add_routes(edit router)
  router.health("/healthz", () => true)
}

fn sign_in(request: http.SignInRequest) -> auth.SignIn<Text> {
  members.identify_caller(request, database.members())
}

// A build from before `with_holotypes` doesn't mark a holotype as late, so its batches could change
// a final answer. It has no `last_batch` either, and the store won't open data that uses a field
// that the build lacks. So this saves one, before any citation is answered.
fn shut_out_older_builds() {
  if database.state().catalog.last_batch > 0 { return }
  database.change(rules.no_caller(), (state, tx) => {
    tx.allow_when_full()
    state.catalog.start_numbering_batches()
  })
}

fn main() {
  system.private_file_modes()  // so that this machine's other users can't read what it saves
  host = settings.host("HOST") else "127.0.0.1"
  port = settings.port("PORT") else 8080
  http_config = http.Config { max_body: 65_536, staff_role: Role.admin.rank, logged_params: ["id"] }

  // One account may enter a whole collection in a day. Only assistants and above can store a key,
  // and they may store any number of records anyway.
  store_options = saved_state.Options { max_idempotency_keys_per_caller: system.no_limit }

  // Check the settings first, since opening the data may upgrade it, and that can't be undone.
  http_config.validate(host)
  with saved_state.Store = database.open(store_options) {
    shut_out_older_builds()
    members.add_admin_from_env("ADMIN_NAME", "ADMIN_PASSWORD", database, Role.admin.rank)
    cores.each(config.core_count(port), _ => {
      http.serve(
        host,
        port,
        http_config,
        sign_in,
        refusals.error_reply,
        add_routes,
        store: database.upkeep(),
      )
    })
  }
}
