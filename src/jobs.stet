// The routes for jobs. Any of the staff may use any job, as when a shift changes partway through.
import error
import format
import json { Json }
import server/http { Request, Response, SignedIn }
import server/verbs { Verbs }
import ./embosser
import ./job { Job }
import ./paging { Paging }
import ./paper { Sides }
import ./state { database }

pub fn add_routes(edit router: http.Router<Text>) {
  router.read("GET /jobs", list)
  router.read("GET /jobs/:id", show)
  router.write("POST /jobs", create)
}

data Summary is Json { id: Text, book: Text, branch: Text, sides: Sides, created_at: Moment }
data VolumeReply is Json { number: Int, first_page: Int, last_page: Int, sheets: Int }
data Details is Json { job: format.Flat<Summary>, volumes: List<VolumeReply> }

fn summary(id: Str, job: Job) -> Summary {
  Summary {
    id,
    book: job.book_id,
    branch: job.branch,
    sides: job.sides,
    created_at: job.created_at,
  }
}

fn details(id: Str, job: Job) -> Details {
  volumes = List.filled_by(job.volumes.size, index => {
    span = job.volumes[index]
    VolumeReply {
      number: index + 1,
      first_page: span.first,
      last_page: span.last,
      sheets: span.sheet_count(job.sides),
    }
  })

  Details { job: format.Flat(summary(id, job)), volumes }
}

data NewJob is Json { book: Text, branch: Text }

fn create(caller: SignedIn<Text>, request: Request, new: NewJob) -> Response {
  database.write(request, caller, (state, tx) => {
    book = state.books.get(new.book) else fail error.not_found("there's no such book")
    limits = state.branches.get(new.branch) else fail error.not_found("there's no such branch")
    embosser.check_fit(book.format, limits)

    id = tx.new_id()
    job = Job(new.book, book, state.contents_of(new.book).chapters, new.branch, limits, tx.now)
    state.jobs.insert(id, job)
    http.json_of(201, details(id, job))
  })
}

fn show(_: SignedIn<Text>, request: Request, id: Str) -> Details {
  database.read(request, state => details(id, error.found(state.jobs.get(id))))
}

data Search is http.Query { book: Text?, branch: Text? }
data Jobs is Json { jobs: List<Summary>, next: Text? }

// The newest comes first.
fn list(_: SignedIn<Text>, request: Request, search: Search, paging: Paging) -> Jobs {
  database.read(request, state => {
    page = state.jobs.all().reversed().page(paging.from, paging.limit, (id, job) => {
      if search.book is some(book_id) and book_id != job.book_id { return none }
      if search.branch is some(branch) and branch != job.branch { return none }
      summary(id, job)
    })

    Jobs { jobs: page.items, next: page.next }
  })
}
