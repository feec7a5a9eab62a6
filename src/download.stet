// What each download has, and when it's refused. The claims here join a file to the stored book.
import error
import format
import server/http
import ./book { Book }
import ./embosser
import ./markers
import ./paper { Limits, Sides, TitleSheets }
import ./print_pages { PrintNumber }
import ./refusals { bad_field }
import ./sheet_list { are_rising, are_sheets_of, is_blank, is_list }
import ./sheets { Span, pages_on, sheets_in }
import ./state { State }
import ./volume { Volume }

// The pages that a download is taken from, and the limits that its branch has now. A passage has
// no `place`.
pub data Source { book_id: Text, book: Book, span: Span, limits: Limits, place: Place? }

// Which of a job's volumes this is. Its title sheets come before those of its span.
pub data Place { job_id: Text, number: Size, volumes: Size, title_sheets: TitleSheets }

// A file for an embosser. `part` says what it is in the file's name, as in "volume 2".
pub type Download {
  pub readonly source: Source,
  pub readonly part: Text,
  pub readonly sheet_numbers: List<Int>,
  pub readonly file: List<u8>,
}
  // If there's nothing to send, there's no Download.
  claim not @sheet_numbers.is_empty()

pub fn whole_volume(state: State, job_id: Str, number: Int) -> Download {
  // A volume is never sent to a branch that can't bind it, even if it once could.
  claim succeeds
    == (stored_volume(state, job_id, number) is some((source, _))
      and source.fits()
      and source.can_be_bound())
  claim if succeeds {
    stored_volume(state, job_id, number) is some((source, _))
      and result.is_from(state, source)
      and result.sheet_numbers == range_list(1, source.total_sheets() + 1)
  }

  (source, _) = find_volume(state, job_id, number)
  embosser.check_binding(source.sheet_count(), source.limits)
  Download(
    state,
    source,
    List.filled_by(source.sheet_count(), index => index + 1),
    "volume {number}",
  )
}

// Returns none for a finished volume, whatever its branch's limits are now.
pub fn remaining(state: State, job_id: Str, number: Int) -> Download? {
  spec is_finished = state.jobs.row(job_id) is some(job)
    and job.volume(number) is some(marked)
    and not marked.is_good.has(false)
  claim succeeds
    == (is_finished
      or (stored_volume(state, job_id, number) is some((source, _))
        and source.fits()
        and source.can_be_bound()))
  claim if succeeds { (result is none) == is_finished }
  claim if succeeds and result is some(rest) {
    stored_volume(state, job_id, number) is some((source, volume))
      and rest.is_from(state, source)
      and volume.is_good.size == source.total_sheets()
      and every index, is_good in volume.is_good { rest.sheet_numbers.has(index + 1) != is_good }
  }

  needed = error.found(state.jobs.get(job_id)?.volume(number)).needed()
  if needed.is_empty() { return none }

  (source, _) = find_volume(state, job_id, number)
  embosser.check_binding(source.sheet_count(), source.limits)
  Download(state, source, needed, "volume {number} remaining")
}

// These may be for a volume that's already bound, so today's binding limit doesn't matter. Returns
// none for a blank list, even if the book no longer fits the branch.
pub fn replacements(state: State, job_id: Str, number: Int, list: Str) -> Download? {
  claim if stored_volume(state, job_id, number) is some((source, _)) and source.fits() {
    succeeds == is_list(list, source.total_sheets())
  }

  claim if succeeds {
    stored_volume(state, job_id, number) is some((source, _)) and match result {
      some(sent) => sent.is_from(state, source)
        and are_sheets_of(sent.sheet_numbers, list, source.total_sheets())
      none => is_blank(list)
    }
  }

  (source, _) = find_volume(state, job_id, number)
  chosen = sheet_list.from_request("sheets", list, source.sheet_count())
  if chosen.is_empty() { return none }

  Download(state, source, chosen, "volume {number} replacements")
}

// `list` picks some of the passage's sheets, as after an interruption. Their numbers depend on how
// it was laid out, which isn't saved, so `sides` has to say.
pub data PassageQuery {
  branch: Text,
  from: PrintNumber,
  to: PrintNumber?,
  list: Text?,
  sides: Sides?,
}

pub PassageQuery is http.Query {
  null_is_none = false
  list as "sheets"
}

// The query names that a passage takes.
pub const passage_options = format.names_of<PassageQuery, http.InQuery>()

// A passage isn't bound, so it may have any number of sheets. Returns none for a blank list, even
// if the book doesn't fit the branch.
pub fn passage(state: State, book_id: Str, query: PassageQuery) -> Download? {
  claim if succeeds {
    state.books.row(book_id) is not none
      and state.branches.row(query.branch) is some(branch)
      and query.suits(branch.sides)
      and (result is none) == (query.list is some(list) and is_blank(list))
  }

  claim if succeeds and result is some(sent) {
    sent.is_from(state, sent.source)
      and sent.source.book_id == book_id
      and sent.source.place is none
      and state.books.row(book_id) == sent.source.book
      and state.branches.row(query.branch) == sent.source.limits
      and match query.list {
        some(list) => are_sheets_of(sent.sheet_numbers, list, sent.source.total_sheets())
        none => sent.sheet_numbers == range_list(1, sent.source.total_sheets() + 1)
      }
  }

  // It has all of the print pages that were asked for.
  claim if succeeds and state.is_valid() {
    state.contents.row(book_id) is some(contents)
      and print_pages.find(contents.print_pages, query.from) is some(first)
      and print_pages.find(contents.print_pages, query.to else query.from) is some(last)
      and first <= last
      and if result is some(sent) {
        print_pages.is_passage(
          sent.source.span, contents.print_pages, sent.source.book.page_count, first, last,
        )
      }
  }

  // A whole passage is sent if the book has it, and fits the branch.
  claim if query.list is none
      and state.books.row(book_id) is some(stored)
      and state.branches.row(query.branch) is some(branch)
      and state.contents.row(book_id) is some(contents)
      and print_pages.find(contents.print_pages, query.from) is some(first)
      and print_pages.find(contents.print_pages, query.to else query.from) is some(last) {
    succeeds
      == (first <= last and query.suits(branch.sides) and embosser.fits(stored.format, branch))
  }

  // So is any valid list of its sheets.
  claim if query.list is some(list)
      and state.books.row(book_id) is some(stored)
      and state.branches.row(query.branch) is some(branch)
      and state.contents.row(book_id) is some(contents)
      and print_pages.find(contents.print_pages, query.from) is some(first)
      and print_pages.find(contents.print_pages, query.to else query.from) is some(last)
      and first <= last
      and query.suits(branch.sides)
      and embosser.fits(stored.format, branch) {
    wanted = print_pages.passage(contents.print_pages, stored.page_count, first, last)
    succeeds == is_list(list, sheets_in(wanted.first, wanted.last, branch.sides))
  }

  if query.list is not none and query.sides is none {
    fail bad_field("sides", "is needed with sheets")
  }

  book = error.found(state.books.get(book_id))
  limits = state.branches.get(query.branch) else fail refusals.no_such_branch()
  if query.sides is some(sides) { embosser.check_sides(sides, limits) }

  listed = state.contents_of(book_id).print_pages
  from = print_pages.find(listed, query.from) else fail no_print_page("from")
  to = print_pages.find(listed, query.to else query.from) else fail no_print_page("to")
  if to < from { fail bad_field("to", "comes before the first page") }

  span = print_pages.passage(listed, book.page_count, from, to)
  chosen = match query.list {
    some(list) => sheet_list.from_request("sheets", list, span.sheet_count(limits.sides))
    none => span.all_sheets(limits.sides)
  }

  if chosen.is_empty() { return none }

  source = Source { book_id, book, span, limits, place: none }
  Download(state, source, chosen, "print pages {listed[from].number} to {listed[to].number}")
}

// Only a whole passage may be laid out for whichever sides the branch has now.
spec fn PassageQuery.suits(self, sides: Sides) -> Bool {
  @sides == sides or (@sides is none and @list is none)
}

fn no_print_page(field: Str) -> error.Error {
  error.with_field(error.not_found("isn't one of the book's print pages"), field)
}

fn Source.title_sheets(self) -> TitleSheets { @place?.title_sheets else 0 }
fn Source.sheet_count(self) -> Int { @title_sheets() + @span.sheet_count(@limits.sides) }

fn find_volume(state: State, job_id: Str, number: Int) -> (Source, Volume) {
  // Whatever has happened to the branch, the sheets are those that the job began with.
  claim succeeds == (stored_volume(state, job_id, number) is not none)
  claim if succeeds { stored_volume(state, job_id, number) == result }
  claim if succeeds { result.1.is_good.size == result.0.total_sheets() }

  job = error.found(state.jobs.get(job_id))
  volume = error.found(job.volume(number))
  book = state.books.get(job.book_id) else panic("a job's book is kept")
  limits = state.branches.get(job.branch) else panic("a job's branch is kept")
  embosser.check_sides(job.sides, limits)
  place = Place { job_id, number, volumes: job.volumes.size, title_sheets: job.title_sheets }
  (Source { book_id: job.book_id, book, span: volume.span, limits, place }, volume)
}

fn Download.new(state: State, source: Source, chosen: [Int], part: Str) -> Download {
  proved require not chosen.is_empty() and are_rising(chosen, source.total_sheets())
  claim succeeds == source.fits()
  claim if succeeds {
    result.sheet_numbers == chosen and result.is_from(state, source)
  }

  Download { source, part, sheet_numbers: chosen, file: file_for_branch(state, source, chosen) }
}

pub fn file_for_branch(state: State, source: Source, chosen: [Int]) -> List<u8> {
  proved require are_rising(chosen, source.total_sheets())
  claim succeeds == source.fits()
  claim if succeeds {
    result == chosen.flat_map(sheet => source.sent_for(state, sheet))
  }

  embosser.check_fit(source.book.format, source.limits)
  place = source.place else return book_file(state, source, chosen)
  titled = chosen.partition_point(sheet => sheet <= place.title_sheets)
  rest = book_file(state, source, chosen[titled..].map(sheet => sheet - place.title_sheets))
  if titled == 0 { rest } else { title_file(state, source, place, chosen[..titled]) + rest }
}

fn title_file(state: State, source: Source, place: Place, chosen: [Int]) -> List<u8> {
  claim result == chosen.flat_map(sheet => title_sheet(state, source, place, sheet))

  template = state.job_title_pages.get(place.job_id) else panic("a job's title pages are kept")
  listed = state.contents_of(source.book_id).print_pages
  values = template.values(place.number, place.volumes, listed, source.span)
  pages = template.pages.map(page => markers.fill(page, values))
  file = sheets.file_for(template.span(), pages, source.limits.sides, chosen)
  proof flat_map_same(
    chosen,
    sheet => sheets.sheet_bytes(template.span(), pages, source.limits.sides, sheet),
    chosen,
    sheet => title_sheet(state, source, place, sheet),
  )
  file
}

// Here the sheets count from the span's first.
fn book_file(state: State, source: Source, chosen: [Int]) -> List<u8> {
  claim result == chosen.flat_map(
    sheet => stored_sheet(state, source.book_id, source.span, source.limits.sides, sheet)
  )

  pages = state.pages_of(source.book_id, source.span)
  file = sheets.file_for(source.span, pages, source.limits.sides, chosen)
  proof flat_map_same(
    chosen,
    sheet => sheets.sheet_bytes(source.span, pages, source.limits.sides, sheet),
    chosen,
    sheet => stored_sheet(state, source.book_id, source.span, source.limits.sides, sheet),
  )
  file
}

// The file is these sheets of the source and nothing else, in order and once each, and the book
// fits the branch.
spec fn Download.is_from(self, state: State, source: Source) -> Bool {
  @source == source
    and are_rising(@sheet_numbers, source.total_sheets())
    and source.fits()
    and @file == @sheet_numbers.flat_map(sheet => source.sent_for(state, sheet))
}

// What's sent for one sheet. It doesn't depend on the other sheets, or on the branch's limits.
pub spec fn Source.sent_for(self, state: State, sheet: Int) -> [u8] {
  if @place is some(place) and sheet <= place.title_sheets {
    title_sheet(state, self, place, sheet)
  } else {
    stored_sheet(state, @book_id, @span, @limits.sides, sheet - @title_sheets())
  }
}

// It's made from the job's own title pages, and not from those that its book has now.
spec fn title_sheet(state: State, source: Source, place: Place, sheet: Int) -> [u8] {
  template = state.job_title_pages.row(place.job_id) else return []
  contents = state.contents.row(source.book_id) else return []
  values = template.values_for(place.number, place.volumes, contents.print_pages, source.span)
  pages_on(template.span(), source.limits.sides, sheet).flat_map(side => {
    (if side is some(number) {
      markers.filled(template.pages[number - 1], values)
    } else {
      ['\r', '\n']
    }) + [0x0c]
  })
}

pub spec fn stored_sheet(state: State, book_id: Str, span: Span, sides: Sides, sheet: Int) -> [u8] {
  pages_on(span, sides, sheet).flat_map(side => {
    (if side is some(number) { state.pages.row((book_id, number)) else [] } else { ['\r', '\n'] })
      + [0x0c]
  })
}

// A job's volume as the job began with it, unless its branch now embosses other sides.
spec fn stored_volume(state: State, job_id: Str, number: Int) -> (Source, Volume)? {
  job = try state.jobs.row(job_id)
  book = try state.books.row(job.book_id)
  limits = try state.branches.row(job.branch)
  if not (1 <= number <= job.volumes.size) or limits.sides != job.sides { return none }

  volume = job.volumes[number - 1]
  place = Place { job_id, number, volumes: job.volumes.size, title_sheets: job.title_sheets }
  (Source { book_id: job.book_id, book, span: volume.span, limits, place }, volume)
}

// It's what `sheet_count` returns, worked out apart from that code.
spec fn Source.total_sheets(self) -> Int {
  @title_sheets() + sheets_in(@span.first, @span.last, @limits.sides)
}

spec fn Source.can_be_bound(self) -> Bool { @total_sheets() <= @limits.max_sheets }

spec fn Source.fits(self) -> Bool { embosser.fits(@book.format, @limits) }
