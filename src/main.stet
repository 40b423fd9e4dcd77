// A drop box for a first birthday's photos, which builds a thank-you selection for each household.
// state.stet has the data, state_rules.stet says how it may change, and access.stet says who may
// see what. NOTES.md lists the rules that must always hold, and README.md says what checks them.

import cores
import settings
import system
import server/attachments
import server/auth
import server/config
import server/http
import server/members
import server/private_rows
import server/saved_state
import ./access
import ./accounts
import ./burst_settings
import ./covers
import ./households
import ./keeping
import ./moments
import ./photos
import ./picks
import ./privacy
import ./state { database }
import ./thanks

// A party's rows can be read only through a Viewer, whose makers claim whom they let in, and by the
// rules, which show them to nobody.
claim never uses private_rows.read_as except [
  access.viewer_for,
  access.writer_for,
  state.State.rules,
]

const max_party_bytes = 20 << 30

fn add_routes(edit router: http.Router<Text>) {
  accounts.add_routes(edit router)
  burst_settings.add_routes(edit router)
  covers.add_routes(edit router)
  households.add_routes(edit router)
  keeping.add_routes(edit router)
  moments.add_routes(edit router)
  photos.add_routes(edit router)
  picks.add_routes(edit router)
  thanks.add_routes(edit router)
  router.health("/healthz", () => true)
}

fn sign_in(request: http.SignInRequest) -> auth.SignIn<Text> {
  members.identify_caller(request, database.members())
}

// HOSTS lists the names that the server answers to, and DATA is the folder for its data.
pub fn main() {
  system.private_file_modes()  // so that this machine's other users can't read what it saves
  host = settings.host("HOST") else "127.0.0.1"
  port = settings.port("PORT") else 8080

  http_config = http.Config {
    max_body: 65_536,
    logged_params: ["id"],  // The log shows each write's :id, so it mustn't be a secret.
  }

  // Check the settings first, since opening the data may upgrade it, and that can't be undone.
  http_config.validate(host)
  files = attachments.Options { max_bytes_per_owner: max_party_bytes }
  with saved_state.Store = database.open(saved_state.Options { files }) {
    // Up to four cores serve requests. They share what's provided above, and each has its own
    // copy of anything that's created inside this call (`stet doc SERVICE.cores`).
    cores.each(config.core_count(port), _ => {
      http.serve(
        host,
        port,
        http_config,
        sign_in,
        http.coded_errors,
        add_routes,
        store: database.upkeep(),
      )
    })
  }
}
