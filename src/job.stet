// A job is one copy of a book, embossed at one branch. It keeps the volumes that it began with, so
// a sheet's number goes on meaning the same pages when the branch's limits change.
import server/store
import ./book { Book, Chapter }
import ./division { covers }
import ./paper { Limits, Sides }
import ./sheets { Span, sheets_in }

pub type Job {
  pub readonly book_id: Text,
  pub readonly branch: Text,
  pub readonly sides: Sides,
  pub readonly volumes: List<Span>,
  pub readonly created_at: Moment,
}

pub Job is store.Row, Equal

pub fn Job.new(
  book_id: Str,
  book: Book,
  chapters: [Chapter],
  branch: Str,
  limits: Limits,
  now: Moment,
) -> Job {
  require every chapter in chapters { chapter.page <= book.page_count }
  claim covers(result.volumes, book.page_count)
  claim every volume in result.volumes {
    sheets_in(volume.first, volume.last, result.sides) <= limits.max_sheets
  }

  starts = chapters.map(chapter => chapter.page)
  volumes = division.divide(book.page_count, starts, limits.sides, limits.max_sheets)
  Job { book_id, branch, sides: limits.sides, volumes, created_at: now }
}

// Volumes count from 1.
pub fn Job.volume(self, number: Int) -> Span? {
  if number >= 1 { @volumes.get(number - 1) } else { none }
}
