// What must never happen to a reader's book. download.stet claims what's sent for each sheet, and
// these say that those sheets add up to the book.
import ./brf
import ./download { PassageQuery, Source }
import ./job { Job }
import ./job_changes
import ./markers
import ./paper { Sides }
import ./print_pages
import ./sheets { Span, pages_on, sheets_in }
import ./state { State }

// Leafing through a job's volumes, past their title sheets, a reader meets every page of the book
// once, in order.
pub proof fn no_page_is_lost_or_repeated(state: State, job_id: Str, job: Job) {
  require state.is_valid() and state.jobs.row(job_id) == job
  claim state.books.row(job.book_id) is some(book)
    and job.volumes.flat_map(
      volume => pages_of(volume.span, job.sides, volume.is_good.size - job.title_sheets)
    ) == range_list(1, book.page_count + 1)

  volumes_run_on(job, job.volumes.size)
}

// No page of a volume is missing from the store, or runs off paper of the book's format.
pub proof fn no_page_is_missing_or_too_large(state: State, job_id: Str, job: Job) {
  require state.is_valid() and state.jobs.row(job_id) == job
  claim state.books.row(job.book_id) is some(book) and every volume in job.volumes {
    every number in volume.span.first..=volume.span.last {
      state.pages.row((job.book_id, number)) is some(page) and brf.fits(page, book.format)
    }
  }

  // Counting back from the last volume, none ends after the book does.
  prove every at in 0..job.volumes.size {
    job.volumes[job.volumes.size - 1 - at].span.last <= job.last_page()
  }
}

// No title page runs off paper of the book's format, in any of a job's volumes.
pub proof fn no_title_page_overflows(state: State, job_id: Str, job: Job) {
  require state.is_valid() and state.jobs.row(job_id) == job
  claim if state.job_title_pages.row(job_id) is some(template) {
    state.books.row(job.book_id) is some(book)
      and state.contents.row(job.book_id) is some(contents)
      and every at, volume in job.volumes {
        values = template.values_for(at + 1, job.volumes.size, contents.print_pages, volume.span)
        every page in template.pages { brf.fits(markers.filled(page, values), book.format) }
      }
  }

  volumes_have_pages(job, job.volumes.size)
}

// A title page never sends a reader to the wrong volume. It has its own number, and the print pages
// that are first and last on its pages. It only leaves those out if there are none.
pub proof fn no_title_page_misleads(state: State, job_id: Str, job: Job) {
  require state.is_valid() and state.jobs.row(job_id) == job
  claim if state.job_title_pages.row(job_id) is some(template) {
    state.contents.row(job.book_id) is some(contents) and every at, volume in job.volumes {
      values = template.values_for(at + 1, job.volumes.size, contents.print_pages, volume.span)
      ends = print_pages.ends_on(contents.print_pages, volume.span)
      values.volume == at + 1
        and values.volumes == job.volumes.size
        and print_pages.are_ends_on(ends, contents.print_pages, volume.span)
        and if template.names_print_pages() {
          match ends {
            some((first, last)) => values.print_pages is some((from, to))
              and from == template.print_cells[first]
              and to == template.print_cells[last]
            none => values.print_pages is none
          }
        }
    }
  }
}

// Whatever is changed while a job lasts, each of its sheets is sent as it was, title sheets too.
pub proof fn no_job_sheet_is_swapped(earlier: State, later: State, source: Source, sheet: Int) {
  require later.keeps_sheets_of(earlier)
  require source.place is some(place)
    and earlier.jobs.row(place.job_id)?.book_id == source.book_id
    and later.jobs.row(place.job_id) is not none
  claim source.sent_for(later, sheet) == source.sent_for(earlier, sheet)
}

// No sheet is wholly blank. On double-sided paper, an odd page is a front with the next behind it.
pub proof fn no_page_changes_sides(span: Span, sides: Sides, sheet: Int) {
  require 1 <= sheet <= sheets_in(span.first, span.last, sides)
  claim match pages_on(span, sides, sheet) {
    [some(_)] => sides is :single
    [some(front), some(back)] => sides is :double and front % 2 == 1 and back == front + 1
    [some(front), none] => sides is :double and front % 2 == 1 and front == span.last
    [none, some(back)] => sides is :double and back % 2 == 0 and back == span.first
    else => false
  }
}

// Asking again for some of a passage's sheets never gets other pages, whatever has happened to the
// branch. Nothing is saved about a passage, so the request itself has to settle them. This is
// never called, and is only a plain function because a lemma can't read the disk.
pub fn no_passage_sheet_is_swapped(
  earlier: State,
  later: State,
  book_id: Str,
  query: PassageQuery,
) -> ProofOnly<Bool> {
  claim if succeeds
      and query.list is not none
      and earlier.books.row(book_id) == later.books.row(book_id)
      and earlier.contents.row(book_id) == later.contents.row(book_id) {
    result
  }

  first = download.passage(earlier, book_id, query)?.source
  second = download.passage(later, book_id, query)?.source
  proof_only(
    match (first, second) {
      (some(was), some(now)) => every sheet: Int {
        pages_on(was.span, was.limits.sides, sheet) == pages_on(now.span, now.limits.sides, sheet)
      }
      else => first is none and second is none
    }
  )
}

// A branch that has just taken a job over can always get the sheets that a volume still needs, and
// gets none that the old branch finished. This is never called either.
pub fn no_move_strands_a_job(
  earlier: State,
  job_id: Str,
  branch: Str,
  number: Int,
) -> ProofOnly<Bool> {
  claim result

  var later = copy earlier
  job = earlier.jobs.get(job_id) else return proof_only(true)
  volume = job.volume(number) else return proof_only(true)

  // allow(lost-edit): the move is only tried, to see what would be sent after it.
  _ = job_changes.move_job(edit later, job_id, branch) catch _ { return proof_only(true) }
  rest = download.remaining(later, job_id, number) catch _ {
    return proof_only(job.branch == branch)
  }

  sent = rest?.sheet_numbers else []
  proof_only(every index, is_good in volume.is_good { sent.has(index + 1) != is_good })
}

// An operator can always learn that a volume is finished, whatever has happened to its branch. This
// is never called either.
pub fn no_finished_volume_is_refused(state: State, job_id: Str, number: Int) {
  claim if state.jobs.row(job_id) is some(job)
      and job.volume(number) is some(volume)
      and not volume.is_good.has(false) {
    succeeds
  }

  _ = download.remaining(state, job_id, number)
}

// The pages on a span's first sheets, without the blank sides.
spec fn pages_of(span: Span, sides: Sides, sheet_count: Int) -> [Int] {
  range_list(1, sheet_count + 1)
    .flat_map(sheet => pages_on(span, sides, sheet)
      .flat_map(side => if side is some(number) { [number] } else { [] }))
}

proof fn sheets_run_on(span: Span, sides: Sides, count: Int) {
  require 1 <= count <= sheets_in(span.first, span.last, sides)
  decreases count

  spec end = if sides is :single {
    span.first + count
  } else {
    span.first + span.first % 2 - 1 + 2 * count
  }

  claim pages_of(span, sides, count) == range_list(span.first, min(end, span.last + 1))

  if count > 1 { sheets_run_on(span, sides, count - 1) }
  prove range_list(1, count + 1) == range_list(1, count) + [count]
}

proof fn volumes_run_on(job: Job, count: Int) {
  require 1 <= count <= job.volumes.size
  decreases count
  claim job.volumes[..count].flat_map(
    volume => pages_of(volume.span, job.sides, volume.is_good.size - job.title_sheets)
  ) == range_list(1, job.volumes[count - 1].span.last + 1)

  last = job.volumes[count - 1]
  if count > 1 { volumes_run_on(job, count - 1) }
  sheets_run_on(last.span, job.sides, last.is_good.size - job.title_sheets)
}

proof fn volumes_have_pages(job: Job, count: Int) {
  require 1 <= count <= job.volumes.size
  decreases count
  claim count <= job.volumes[count - 1].span.last

  if count > 1 { volumes_have_pages(job, count - 1) }
}
