// An encoding coordinator. It orders short trial encodes of each title, picks a ladder of versions
// from their results, and commissions only those. NOTES.md lists the rules that must always hold,
// and README.md says what checks each of them.
import cores
import settings
import system
import server/config
import server/http
import server/saved_state
import ./access { Callers }
import ./deadlines
import ./operator_routes
import ./outages { FailedSaveCount, FailedSaves }
import ./state { database }
import ./worker_routes

fn add_routes(edit router: http.Router<Text>) {
  operator_routes.add_routes(edit router)
  worker_routes.add_routes(edit router)
  router.background(() => deadlines.run_timer())
  router.health("/healthz", () => true)
}

fn main() {
  claim before http.serve { outages.resume_leases returned _ }

  system.private_file_modes()  // so that this machine's other users can't read what it saves
  host = settings.host("HOST") else "127.0.0.1"
  port = settings.port("PORT") else 8080
  callers = Callers.from_settings()
  http_config = http.Config { max_body: 65_536, staff_role: access.operator_role }

  // Check the settings first, since opening the data may upgrade it, and that can't be undone.
  http_config.validate(host)
  with saved_state.Store = database.open(), FailedSaves = FailedSaveCount.new() {
    outages.resume_leases(is_start: true)
    cores.each(config.core_count(port), _ => {
      http.serve(
        host,
        port,
        http_config,
        request => callers.sign_in(request),
        http.coded_errors,
        add_routes,
        store: database.upkeep(),
      )
    })
  }
}
