// A service that computes food labels from nested recipes, and records reviewers' approvals.
// NOTES.md lists the rules that must always hold, and README.md says what checks each of them.

import cores
import settings
import system
import server/config
import server/http
import server/rules
import server/saved_state
import ./access
import ./decisions
import ./ingredients
import ./labels
import ./preview
import ./privacy
import ./recipes
import ./recompute
import ./renames
import ./revision_limits { DailyLimit }
import ./standards
import ./state { database }
import ./users

pub fn add_routes(edit router: http.Router<Text>) {
  users.add_routes(edit router)
  labels.add_routes(edit router)
  decisions.add_routes(edit router)

  // One request to these may recompute every label.
  router.with(http.Options { cpu: 30s, memory: 1 << 30, time_limit: 60s }, group => {
    standards.add_routes(edit group)
    ingredients.add_routes(edit group)
    renames.add_routes(edit group)
    recipes.add_routes(edit group)
    preview.add_routes(edit group)
  })

  router.health("/healthz", () => true)
}

// An earlier release may have printed labels differently, even if only through a newer library.
fn reprint_saved_labels() {
  database.change(rules.no_caller(), (state, tx) => recompute.reprint_all(edit state, tx.now))
}

// The workload limit keeps changes small. But an earlier release may have saved recipes that are
// past it, and their labels still have to be reprinted.
pub const store_options = saved_state.Options { max_change_bytes: system.no_limit }

fn main() {
  claim before http.serve { reprint_saved_labels returned _ }

  run(store_options)
}

// The whole server. A test can pass it a store with lower limits.
pub fn run(options: saved_state.Options) {
  system.private_file_modes()  // Recipes are trade secrets.
  host = settings.host("HOST") else "127.0.0.1"
  port = settings.port("PORT") else 8080
  admins = config.tokens_from_env("ADMIN_TOKENS")
  daily_limit = DailyLimit.from_settings()
  http_config = http.Config { max_body: 65_536, logged_params: ["id"] }

  // Check the settings first, since opening the data may upgrade it, and that can't be undone.
  http_config.validate(host)
  with saved_state.Store = database.open(options), settings.Given = settings.give(daily_limit) {
    reprint_saved_labels()
    cores.each(config.core_count(port), _ => {
      http.serve(
        host,
        port,
        http_config,
        request => access.sign_in(admins, request),
        http.coded_errors,
        add_routes,
        store: database.upkeep(),
      )
    })
  }
}
