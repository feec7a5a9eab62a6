// A braille library that serves its books as bindable volumes. NOTES.md has the rules that must
// always hold, and README.md says what checks each of them.
import cores
import settings
import system
import server/auth
import server/config
import server/http
import server/members
import server/saved_state
import server/saved_state_disk
import ./access
import ./account_routes
import ./book_routes
import ./branch_routes
import ./download
import ./download_routes
import ./job
import ./job_changes
import ./job_routes
import ./options
import ./sheets
import ./state { database }
import ./volume

// Every file for an embosser is made by the one function that checks that the book fits it.
claim never uses sheets.file_for except [download.file_for_branch]

// Only a Download is ever sent as a file.
claim never uses http.user_file_download except [download_routes.reply]

// No download is sent until its query is known to have only the options that it was made with. A
// passage is made with a PassageQuery's, and any other download with none.
claim before download_routes.reply(_) inside http.run_route {
  any options.check_names(_, known) returned _ {
    known.is_empty() or (known == download.passage_options and download.passage returned _)
  }
}

// Only an operator's report marks a sheet.
claim never uses volume.Volume.report except [job_changes.save_report]

// Only a request to move a job changes its branch.
claim never uses job.Job.move_to except [job_routes.move]

// A route that saves anything has to keep add_library_routes' claims, unless it's for accounts.
claim never uses saved_state.Database.write except [account_routes.add_routes, add_library_routes]

fn add_routes(edit router: http.Router<Text>) {
  account_routes.add_routes(edit router)
  add_library_routes(edit router)
  router.health("/healthz", () => true)
}

fn add_library_routes(edit router: http.Router<Text>) {
  // No change is made until its query is known to have no names.
  claim never uses saved_state.Database.change except [saved_state.Database.write]
  claim before saved_state.Database.write {
    any options.check_names(_, known) returned _ { known.is_empty() }
  }

  // No body is ignored. A change reads its own as JSON, which refuses an unknown field. Any other
  // change, and any download, waits until the body is known to have no bytes.
  claim before saved_state.Database.write { http.Later.read returned _ or had_no_body() }
  claim before download_routes.reply { had_no_body() }

  book_routes.add_routes(edit router)
  branch_routes.add_routes(edit router)
  download_routes.add_routes(edit router)
  job_routes.add_routes(edit router)
}

spec fn had_no_body() -> Bool {
  any http.Sent.body(_) returned body { body.is_empty() }
}

fn sign_in(request: http.SignInRequest) -> auth.SignIn<Text> {
  members.identify_caller(request, database.members())
}

fn main() {
  system.private_file_modes()
  host = settings.host("HOST") else "127.0.0.1"
  port = settings.port("PORT") else 8080
  http_config = http.Config { max_body: 65_536, logged_params: ["id", "name"] }

  // Check the settings first, since opening the data may upgrade it, and that can't be undone.
  http_config.validate(host)
  with saved_state.Store = saved_state_disk.open(database) {
    members.add_admin_from_env("LIBRARIAN_NAME", "LIBRARIAN_PASSWORD", database, access.librarian)
    cores.each(config.core_count(port), _ => {
      http.serve(
        host,
        port,
        http_config,
        sign_in,
        http.coded_errors,
        add_routes,
        store: database.upkeep(),
      )
    })
  }
}
