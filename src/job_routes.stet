// The routes for jobs. Any of the staff may use any job, as when a shift changes partway through.
import error
import json { Json }
import server/http { Request, Response, SignedIn }
import server/verbs { Verbs }
import ./access
import ./job_changes
import ./job_replies { Details, Summary, details, summary, volume_reply }
import ./options
import ./paging { Paging }
import ./state { database }

pub fn add_routes(edit router: http.Router<Text>) {
  router.read("GET /jobs", list)
  router.read("GET /jobs/:id", show)
  router.write("POST /jobs", create)
  router.write("DELETE /jobs/:id", remove)
  router.write("POST /jobs/:id/move", move)
  router.write("POST /jobs/:id/volumes/:number/reports", report)
}

data NewJob is Json { book: Text, branch: Text }

fn create(caller: SignedIn<Text>, request: Request, sent: http.Later<NewJob>) -> Response {
  options.check_names(request, [])
  new = sent.read()
  database.write(request, caller, (state, tx) => {
    id = tx.new_id()
    job = job_changes.start_job(edit state, id, new.book, new.branch, tx.now)
    http.json_of(201, details(state, id, job))
  })
}

data Move is Json { branch: Text }

fn move(caller: SignedIn<Text>, request: Request, id: Str, sent: http.Later<Move>) -> Response {
  options.check_names(request, [])
  branch = sent.read().branch
  database.write(request, caller, (state, _) => {
    job = job_changes.move_job(edit state, id, branch)
    http.json_of(200, details(state, id, job))
  })
}

data Report is Json { embossed: Text = "", spoiled: Text = "" }

// Only the operator knows what came out of the embosser, so a download never counts as progress.
fn report(
  caller: SignedIn<Text>,
  request: Request,
  id: Str,
  number: Int,
  sent: http.Later<Report>,
) -> Response {
  options.check_names(request, [])
  lists = sent.read()
  database.write(request, caller, (state, _) => {
    volume = job_changes.save_report(edit state, id, number, lists.embossed, lists.spoiled)
    http.json_of(200, volume_reply(number, volume))
  })
}

fn show(_: SignedIn<Text>, request: Request, id: Str) -> Details {
  database.read(request, state => details(state, id, error.found(state.jobs.get(id))))
}

data Search is http.Query { book: Text?, branch: Text? }
data Jobs is Json { jobs: List<Summary>, next: Text? }

// The newest comes first.
fn list(_: SignedIn<Text>, request: Request, search: Search, paging: Paging) -> Jobs {
  database.read(request, state => {
    page = state.jobs.all().reversed().page(paging.from, paging.limit, (id, job) => {
      if search.book is some(book_id) and book_id != job.book_id { return none }
      if search.branch is some(branch) and branch != job.branch { return none }
      summary(id, job)
    })

    Jobs { jobs: page.items, next: page.next }
  })
}

fn remove(caller: SignedIn<Text>, request: Request, id: Str) -> Response {
  options.check_names_and_no_body(request, [])
  database.write(request, caller, (state, tx) => {
    job = error.found(state.jobs.get(id))
    if not access.may_remove_job(tx.role, job) {
      fail error.forbidden("only a librarian may remove a job that has an embossed sheet")
    }

    state.remove_job(id)
    http.empty(204)
  })
}
