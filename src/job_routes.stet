// The routes for jobs. Any of the staff may use any job, as when a shift changes partway through.
import error
import format
import json { Json }
import server/http { Request, Response, SignedIn }
import server/verbs { Verbs }
import ./access
import ./book { Contents }
import ./embosser
import ./job { Job }
import ./options
import ./paging { Paging }
import ./paper { Sides }
import ./print_pages
import ./sheet_list { is_list, names }
import ./state { database, State }
import ./title_pages
import ./volume { Volume }

pub fn add_routes(edit router: http.Router<Text>) {
  router.read("GET /jobs", list)
  router.read("GET /jobs/:id", show)
  router.write("POST /jobs", create)
  router.write("DELETE /jobs/:id", remove)
  router.write("POST /jobs/:id/move", move)
  router.write("POST /jobs/:id/volumes/:number/reports", report)
}

data Summary is Json {
  id: Text,
  book: Text,
  branch: Text,
  sides: Sides,
  sheets_needed: Int,
  created_at: Moment,
}

data VolumeReply is Json { number: Int, first_page: Int, last_page: Int, sheets: Int, needed: Text }

// A volume, and what goes on its spine's label.
data VolumeDetails {
  volume: format.Flat<VolumeReply>,
  title_sheets: Int,
  print_from: Text?,
  print_to: Text?,
  chapters: List<Text>,
}

VolumeDetails is Json { writes_null = true }

data Details is Json { job: format.Flat<Summary>, volumes: List<VolumeDetails> }

fn summary(id: Str, job: Job) -> Summary {
  Summary {
    id,
    book: job.book_id,
    branch: job.branch,
    sides: job.sides,
    sheets_needed: job.volumes.sum(volume => volume.needed().size),
    created_at: job.created_at,
  }
}

fn volume_reply(number: Int, volume: Volume) -> VolumeReply {
  VolumeReply {
    number,
    first_page: volume.span.first,
    last_page: volume.span.last,
    sheets: volume.sheet_count(),
    needed: sheet_list.text(volume.needed()),
  }
}

fn volume_details(job: Job, number: Int, contents: Contents) -> VolumeDetails {
  volume = job.volumes[number - 1]
  ends = print_pages.ends_on(contents.print_pages, volume.span)
  VolumeDetails {
    volume: format.Flat(volume_reply(number, volume)),
    title_sheets: job.title_sheets,
    print_from: ends.map(((first, _)) => contents.print_pages[first].number),
    print_to: ends.map(((_, last)) => contents.print_pages[last].number),
    chapters: contents.chapters_in(volume.span).map(chapter => chapter.title),
  }
}

fn details(state: State, id: Str, job: Job) -> Details {
  contents = state.contents_of(job.book_id)
  volumes = List.filled_by(job.volumes.size, index => volume_details(job, index + 1, contents))
  Details { job: format.Flat(summary(id, job)), volumes }
}

data NewJob is Json { book: Text, branch: Text }

fn create(caller: SignedIn<Text>, request: Request, sent: http.Later<NewJob>) -> Response {
  options.check_names(request, [])
  new = sent.read()
  database.write(request, caller, (state, tx) => {
    id = tx.new_id()
    job = start_job(edit state, id, new, tx.now)
    http.json_of(201, details(state, id, job))
  })
}

fn start_job(edit state: State, id: Str, new: NewJob, now: Moment) -> Job {
  // A job is started if the book fits the branch and its title pages leave room, with the best
  // division for the room that's left.
  spec titled_with = (old state).title_pages.row(new.book)?.template
  claim succeeds
    == ((old state).books.row(new.book) is some(book)
      and (old state).branches.row(new.branch) is some(limits)
      and embosser.fits(book.format, limits)
      and title_pages.title_sheets(titled_with, limits.sides) < limits.max_sheets)
  claim if succeeds {
    state.jobs.row(id) == result
      and result.book_id == new.book
      and result.branch == new.branch
      and state.books.row(new.book) is some(book)
      and state.branches.row(new.branch) is some(limits)
      and state.contents.row(new.book) is some(contents)
      and result == Job(
        new.book,
        book,
        contents.chapters,
        new.branch,
        limits,
        title_pages.title_sheets(titled_with, limits.sides),
        now,
      )
      and if titled_with is not none { state.job_title_pages.row(id) == titled_with }
  }

  book = state.books.get(new.book) else fail error.not_found("there's no such book")
  limits = state.branches.get(new.branch) else fail error.not_found("there's no such branch")
  embosser.check_fit(book.format, limits)
  template = state.title_pages.get(new.book)?.template
  title_sheets = title_pages.title_sheets(template, limits.sides)
  embosser.check_room(title_sheets, limits)

  chapters = state.contents_of(new.book).chapters
  job = Job(new.book, book, chapters, new.branch, limits, title_sheets, now)
  state.jobs.insert(id, job)
  if template is some(found) { state.job_title_pages.insert(id, found) }
  job
}

data Move is Json { branch: Text }

fn move(caller: SignedIn<Text>, request: Request, id: Str, sent: http.Later<Move>) -> Response {
  options.check_names(request, [])
  branch = sent.read().branch
  database.write(request, caller, (state, _) => {
    job = move_job(edit state, id, branch)
    http.json_of(200, details(state, id, job))
  })
}

// Returns the job as it's saved.
pub fn move_job(edit state: State, id: Str, branch: Str) -> Job {
  // A job may always stay where it is, and may go to any branch that can emboss and bind it.
  claim succeeds
    == ((old state).jobs.row(id) is some(job)
      and (job.branch == branch
        or ((old state).branches.row(branch) is some(limits)
          and (old state).books.row(job.book_id) is some(book)
          and embosser.fits(book.format, limits)
          and job.sides == limits.sides
          and every volume in job.volumes { volume.is_good.size <= limits.max_sheets })))

  // Only this job's branch changes. Its volumes, with their marks, are as they were.
  claim identical(state, State { ..old state, jobs: state.jobs })
  claim state.jobs.differs_only_at((old state).jobs, id)
  claim if fails or (old state).jobs.row(id)?.branch == branch { identical(state, old state) }
  claim if succeeds {
    (old state).jobs.row(id) is some(earlier)
      and state.jobs.row(id) == result
      and result.branch == branch
      and result.has_same_sheets(earlier)
      and result.volumes == earlier.volumes
      and result.created_at == earlier.created_at
  }

  var job = error.found(state.jobs.get(id))
  if job.branch == branch { return job }

  // The volumes can't be divided again, so the new branch has to take them as they are.
  limits = state.branches.get(branch) else fail error.not_found("there's no such branch")
  book = state.books.get(job.book_id) else panic("a job's book is kept")
  embosser.check_fit(book.format, limits)
  embosser.check_sides(job.sides, limits)
  for volume in job.volumes { embosser.check_binding(volume.sheet_count(), limits) }

  job.move_to(branch)
  state.jobs.put(id, job)
  job
}

data Report is Json { embossed: Text = "", spoiled: Text = "" }

// Only the operator knows what came out of the embosser, so a download never counts as progress.
fn report(
  caller: SignedIn<Text>,
  request: Request,
  id: Str,
  number: Int,
  sent: http.Later<Report>,
) -> Response {
  options.check_names(request, [])
  lists = sent.read()
  database.write(request, caller, (state, _) => {
    http.json_of(200, volume_reply(number, save_report(edit state, id, number, lists)))
  })
}

// Returns the volume as it's saved.
fn save_report(edit state: State, id: Str, number: Int, sent: Report) -> Volume {
  // A report is accepted if its lists are the volume's sheets.
  claim succeeds
    == ((old state).jobs.row(id) is some(job)
      and job.volume(number) is some(volume)
      and is_list(sent.embossed, volume.is_good.size)
      and is_list(sent.spoiled, volume.is_good.size))

  // The sheets that it names are marked, and no others, in this job or another.
  claim state.jobs.differs_only_at((old state).jobs, id)
  claim if succeeds {
    (old state).jobs.row(id) is some(earlier)
      and state.jobs.row(id) is some(later)
      and later.has_same_sheets(earlier)
      and later.branch == earlier.branch
      and later.volume(number) == result
      and every at, volume in earlier.volumes {
        every index, was_good in volume.is_good {
          is_embossed = at + 1 == number and names(sent.embossed, index + 1, volume.is_good.size)
          is_spoiled = at + 1 == number and names(sent.spoiled, index + 1, volume.is_good.size)
          later.volumes[at].is_good[index] == ((was_good or is_embossed) and not is_spoiled)
        }
      }
  }

  var job = error.found(state.jobs.get(id))
  sheet_count = error.found(job.volume(number)).sheet_count()
  embossed = sheet_list.from_request("embossed", sent.embossed, sheet_count)
  spoiled = sheet_list.from_request("spoiled", sent.spoiled, sheet_count)

  job.report(number, embossed, spoiled)
  state.jobs.put(id, job)
  job.volumes[number - 1]
}

fn show(_: SignedIn<Text>, request: Request, id: Str) -> Details {
  database.read(request, state => details(state, id, error.found(state.jobs.get(id))))
}

data Search is http.Query { book: Text?, branch: Text? }
data Jobs is Json { jobs: List<Summary>, next: Text? }

// The newest comes first.
fn list(_: SignedIn<Text>, request: Request, search: Search, paging: Paging) -> Jobs {
  database.read(request, state => {
    page = state.jobs.all().reversed().page(paging.from, paging.limit, (id, job) => {
      if search.book is some(book_id) and book_id != job.book_id { return none }
      if search.branch is some(branch) and branch != job.branch { return none }
      summary(id, job)
    })

    Jobs { jobs: page.items, next: page.next }
  })
}

fn remove(caller: SignedIn<Text>, request: Request, id: Str) -> Response {
  options.check_names(request, [])
  options.check_no_body(request)
  database.write(request, caller, (state, tx) => {
    job = error.found(state.jobs.get(id))
    if not access.may_remove_job(tx.role, job) {
      fail error.forbidden("only a librarian may remove a job that has an embossed sheet")
    }

    state.remove_job(id)
    http.empty(204)
  })
}
