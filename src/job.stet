// A job is one copy of a book, at one branch at a time. It keeps the volumes that it began with, so
// a sheet's number goes on meaning the same pages when it moves, or its branch's limits change.
import server/store
import ./book { Book, Chapter }
import ./division { covers, is_balanced }
import ./paper { Limits, PageNumber, Sides, TitleSheets }
import ./sheets { Span, sheets_in }
import ./volume { Volume }

pub type Job {
  pub readonly book_id: Text,
  pub readonly branch: Text,
  pub readonly sides: Sides,
  pub readonly volumes: List<Volume>,
  pub readonly created_at: Moment,
  pub readonly title_sheets: TitleSheets = 0,  // Each volume begins with this many.
}
  // The volumes run on from page 1. State.rules has them end where the book does.
  claim @volumes.size >= 1 and @volumes[0].span.first == 1
  claim every at in 1..@volumes.size { @volumes[at].span.first == @volumes[at - 1].span.last + 1 }

  // Each sheet has one mark.
  claim every volume in @volumes {
    volume.is_good.size == @title_sheets + sheets_in(volume.span.first, volume.span.last, @sides)
  }

pub Job is store.Row, Equal

pub fn Job.new(
  book_id: Str,
  book: Book,
  chapters: [Chapter],
  branch: Str,
  limits: Limits,
  title_sheets: TitleSheets,
  now: Moment,
) -> Job {
  require every chapter in chapters { chapter.page <= book.page_count }
  require title_sheets < limits.max_sheets
  claim result.book_id == book_id
    and result.branch == branch
    and result.title_sheets == title_sheets
  claim covers(result.spans(), book.page_count) and result.sides == limits.sides
  claim result.spans() == division.divide(
    book.page_count,
    chapters.map(chapter => chapter.page),
    limits.sides,
    limits.max_sheets - title_sheets,
  )
  claim every volume in result.volumes {
    volume.is_good.size
        == title_sheets + sheets_in(volume.span.first, volume.span.last, result.sides)
      and volume.is_good.size <= limits.max_sheets
      and is_balanced(
        volume.is_good.size - title_sheets,
        sheets_in(1, book.page_count, limits.sides),
        limits.max_sheets - title_sheets,
      )
      and not volume.is_good.has(true)
  }

  starts = chapters.map(chapter => chapter.page)
  spans = division.divide(book.page_count, starts, limits.sides, limits.max_sheets - title_sheets)
  volumes = spans.map(span => Volume(span, limits.sides, title_sheets))
  Job { book_id, branch, sides: limits.sides, volumes, created_at: now, title_sheets }
}

fn Job.spans(self) -> List<Span> { @volumes.map(volume => volume.span) }

pub fn Job.last_page(self) -> PageNumber { @volumes[@volumes.size - 1].span.last }

// Volumes count from 1.
pub fn Job.volume(self, number: Int) -> Volume? {
  if number >= 1 { @volumes.get(number - 1) } else { none }
}

pub fn Job.has_embossed_sheet(self) -> Bool {
  // It's false just when the job needs all of its sheets.
  claim result != every volume in @volumes {
    every index, _ in volume.is_good { volume.needed().has(index + 1) }
  }

  @volumes.any(volume => volume.is_good.has(true))
}

pub fn Job.report(edit self, number: Int, embossed: [Int], spoiled: [Int]) {
  require 1 <= number <= @volumes.size

  // Only the sheets that are named change, and only in the volume that's named.
  claim identical(self, Job { ..old self, volumes: @volumes })
  claim @volumes.size == (old @volumes).size
  claim every at, volume in @volumes {
    earlier = (old @volumes)[at]
    volume.span == earlier.span
      and volume.is_good.size == earlier.is_good.size
      and every index, is_good in volume.is_good {
        if at + 1 != number {
          is_good == earlier.is_good[index]
        } else {
          is_good
            == ((earlier.is_good[index] or embossed.has(index + 1)) and not spoiled.has(index + 1))
        }
      }
  }

  @volumes[number - 1].report(embossed, spoiled)
}

pub fn Job.move_to(edit self, branch: Str) { @branch = branch }

pub fn Job.has_same_sheets(self, other: Job) -> Bool {
  // The branch may differ. So may the marks, but there are as many of those.
  claim result
    == (@book_id == other.book_id
      and @sides == other.sides
      and @title_sheets == other.title_sheets
      and @volumes.size == other.volumes.size
      and every at, volume in @volumes {
        volume.span == other.volumes[at].span
          and volume.is_good.size == other.volumes[at].is_good.size
      })

  @book_id == other.book_id
    and @sides == other.sides
    and @title_sheets == other.title_sheets
    and @spans() == other.spans()
}
