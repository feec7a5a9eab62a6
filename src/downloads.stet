// The routes that send a file for an embosser.
import error
import server/http { Request, Response, SignedIn }
import server/verbs { Verbs }
import ./book { Book }
import ./embosser
import ./paper { Limits }
import ./print_pages { PrintNumber }
import ./sheet_list
import ./sheets { Span }
import ./state { database, State }
import ./volume { Volume }

pub fn add_routes(edit router: http.Router<Text>) {
  router.read("GET /jobs/:id/volumes/:number", whole_volume)
  router.read("GET /jobs/:id/volumes/:number/remaining", remaining)
  router.read("GET /jobs/:id/volumes/:number/sheets/:list", replacements)
  router.read("GET /books/:id/passage", passage)
}

fn whole_volume(_: SignedIn<Text>, request: Request, id: Str, number: Int) -> Response {
  database.read(request, state => {
    (source, _) = find_volume(state, id, number)
    embosser.check_binding(source.sheet_count(), source.limits)
    download(state, source, source.span.all_sheets(source.limits.sides), "volume {number}")
  })
}

fn remaining(_: SignedIn<Text>, request: Request, id: Str, number: Int) -> Response {
  database.read(request, state => {
    (source, volume) = find_volume(state, id, number)
    needed = volume.needed()
    if not needed.is_empty() { embosser.check_binding(source.sheet_count(), source.limits) }
    download(state, source, needed, "volume {number} remaining")
  })
}

// These may be for a volume that's already bound, so today's binding limit doesn't matter.
fn replacements(_: SignedIn<Text>, request: Request, id: Str, number: Int, list: Str) -> Response {
  database.read(request, state => {
    (source, _) = find_volume(state, id, number)
    chosen = sheet_list.from_request("sheets", list, source.sheet_count())
    download(state, source, chosen, "volume {number} replacements")
  })
}

// `sheets` picks some of the passage's sheets, as after an interruption.
data PassageQuery { branch: Text, from: PrintNumber, to: PrintNumber?, sheets: Text? }
PassageQuery is http.Query { null_is_none = false }

// A passage isn't bound, so it may have any number of sheets.
fn passage(_: SignedIn<Text>, request: Request, id: Str, query: PassageQuery) -> Response {
  database.read(request, state => {
    book = error.found(state.books.get(id))
    limits = state.branches.get(query.branch) else fail error.not_found("there's no such branch")

    listed = state.contents_of(id).print_pages
    from = print_pages.find(listed, query.from) else fail no_print_page("from")
    to = print_pages.find(listed, query.to else query.from) else fail no_print_page("to")
    if to < from {
      fail error.with_field(error.bad_request("comes before the first page"), "to")
    }

    span = print_pages.passage(listed, book.page_count, from, to)
    chosen = match query.sheets {
      some(list) => sheet_list.from_request("sheets", list, span.sheet_count(limits.sides))
      none => span.all_sheets(limits.sides)
    }

    source = Source { book_id: id, book, span, limits }
    download(state, source, chosen, "print pages {listed[from].number} to {listed[to].number}")
  })
}

fn no_print_page(field: Str) -> error.Error {
  error.with_field(error.not_found("isn't one of the book's print pages"), field)
}

// The pages that a download is taken from, and the limits that its branch has now.
data Source { book_id: Text, book: Book, span: Span, limits: Limits }

fn Source.sheet_count(self) -> Int { @span.sheet_count(@limits.sides) }

fn find_volume(state: State, job_id: Str, number: Int) -> (Source, Volume) {
  // Whatever has happened to the branch, the sheets are those that the job began with.
  claim if succeeds {
    (source, volume) = result
    state.jobs.row(job_id) is some(job)
      and volume == job.volumes[number - 1]
      and source.span == volume.span
      and source.limits.sides == job.sides
      and source.book_id == job.book_id
      and state.books.row(job.book_id) == source.book
      and state.branches.row(job.branch) == source.limits
  }

  job = error.found(state.jobs.get(job_id))
  volume = error.found(job.volume(number))
  book = state.books.get(job.book_id) else panic("a job's book is kept")
  limits = state.branches.get(job.branch) else panic("a job's branch is kept")
  embosser.check_sides(job.sides, limits)
  (Source { book_id: job.book_id, book, span: volume.span, limits }, volume)
}

// An empty file might still feed a sheet, so no sheets are no content.
fn download(state: State, source: Source, chosen: [Int], part: Str) -> Response {
  if chosen.is_empty() { return http.empty(204) }

  name = "{source.book.title.first_bytes(160)} - {part}.brf"
  http.user_file_download("application/octet-stream", name, file_for_branch(state, source, chosen))
    .header("x-sheets", sheet_list.text(chosen))
    .header("x-sides", source.limits.sides.name)
}

pub fn file_for_branch(state: State, source: Source, chosen: [Int]) -> List<u8> {
  claim if succeeds {
    source.book.format.cells_per_line <= source.limits.cells_per_line
      and source.book.format.lines_per_page <= source.limits.lines_per_page
  }

  embosser.check_fit(source.book.format, source.limits)
  sheets.file_for(
    source.span,
    state.pages_of(source.book_id, source.span),
    source.limits.sides,
    chosen,
  )
}
