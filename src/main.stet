// Counts a fan fiction archive's stories and thanks by tag, while volunteers rearrange the tags.
// NOTES.md lists the rules that must always hold, and README.md says what checks each.
import cores
import settings
import system
import server/config
import server/http
import server/saved_state
import ./archive_routes
import ./callers
import ./query_fields
import ./report_routes
import ./state { database }
import ./volunteer_routes

// No route succeeds, or reads or changes the data, until its query's fields have been checked.
claim before http.route_answers(_, _, answer) inside http.run_route {
  answer is :refused(_) or query_fields.refuse_others returned _
}

claim before saved_state.Database.read inside http.run_route {
  query_fields.refuse_others returned _
}

claim before saved_state.Database.write inside http.run_route {
  query_fields.refuse_others returned _
}

fn add_routes(edit router: http.Router<Text>) {
  archive_routes.add_routes(edit router)
  volunteer_routes.add_routes(edit router)

  // A report on one of the broadest tags takes seconds, and should finish even on a busy server.
  router.with(http.Options { slow: :finish }, group => report_routes.add_routes(edit group))
  router.health("/healthz", () => true)
}

fn main() {
  system.private_file_modes()  // so that this machine's other users can't read what it saves
  host = settings.host("HOST") else "127.0.0.1"
  port = settings.port("PORT") else 8080
  tokens = callers.read_tokens()
  http_config = http.Config { max_body: 524_288 }

  // The archive is one caller, and posts for all of its authors and readers.
  store_options = saved_state.Options { max_idempotency_keys_per_caller: system.no_limit }

  // Check the settings first, since opening the data may upgrade it, and that can't be undone.
  http_config.validate(host)
  with saved_state.Store = database.open(store_options) {
    cores.each(config.core_count(port), _ => {
      http.serve(
        host,
        port,
        http_config,
        request => tokens.sign_in(request),
        http.coded_errors,
        add_routes,
        store: database.upkeep(),
      )
    })
  }
}
