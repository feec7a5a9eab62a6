// Puts a run of pages on sheets. On double-sided paper, a book's odd pages are always fronts and
// its even pages backs, wherever the run starts.
part proofs/sheets

import json { Json }
import ./brf { Page }
import ./paper { PageNumber, Sides }

// The pages from `first` through `last`, such as a volume or a passage.
pub data Span { first: PageNumber, last: PageNumber } where first <= last
pub Span is Json

// It has an empty line, since some embossers skip a form feed that follows another.
const blank: Page = ['\r', '\n']

pub fn Span.page_count(self) -> Int { @last - @first + 1 }

pub fn Span.sheet_count(self, sides: Sides) -> Int {
  claim result == sheets_in(@first, @last, sides) and result >= 1

  match sides {
    :single => @page_count()
    :double => (@last + 1) / 2 - (@first + 1) / 2 + 1
  }
}

pub fn Span.all_sheets(self, sides: Sides) -> List<Int> {
  claim result.size == sheets_in(@first, @last, sides)
  claim every index, sheet in result { sheet == index + 1 }

  List.filled_by(@sheet_count(sides), index => index + 1)
}

// Returns the file that embosses these sheets of a span, which count from 1. `pages` are the
// span's.
pub fn file_for(span: Span, pages: [Page], sides: Sides, sheets: [Int]) -> List<u8> {
  require pages.size == span.page_count()
  require every sheet in sheets { 1 <= sheet <= span.sheet_count(sides) }
  claim result == brf.joined(pick(lay_out(span, pages, sides), sides, sheets))
  claim result == sheets.flat_map(sheet => sheet_bytes(span, pages, sides, sheet))

  picked = pick(lay_out(span, pages, sides), sides, sheets)
  proof sides_make_sheets(span, pages, sides, sheets, picked)
  brf.write_pages(picked)
}

// Returns what's on each side of a span's sheets, in the order that they're embossed.
fn lay_out(span: Span, pages: [Page], sides: Sides) -> List<Page> {
  require pages.size == span.page_count()

  // The sheets have every page once, in order, and are otherwise blank.
  spec lead = blank_fronts(span.first, sides)
  claim result.size == sheets_in(span.first, span.last, sides) * sides.per_sheet
  claim every index, page in pages { result[lead + index] == page }
  claim every at, side in result { lead <= at < lead + pages.size or side == ['\r', '\n'] }

  // No page moves to the other side of the paper: each front is an odd page, with the next behind
  // it.
  claim if sides is :double {
    every number in span.first..=span.last {
      sheet = (number + 1) / 2 - (span.first + 1) / 2
      result[2 * sheet + if number % 2 == 1 { 0 } else { 1 }] == pages[number - span.first]
    }
  }

  var laid_out = List<Page>()
  if sides is :double and span.first % 2 == 0 { laid_out.push(blank) }
  laid_out.extend(pages)

  // Without this, the next file could start on the back of this one's last sheet.
  if sides is :double and span.last % 2 == 1 { laid_out.push(blank) }
  laid_out
}

fn pick(laid_out: [Page], sides: Sides, sheets: [Int]) -> List<Page> {
  require every sheet in sheets { 1 <= sheet <= laid_out.size / sides.per_sheet }

  // Each sheet has the front and the back that it has in the whole, whichever others are picked.
  claim result.size == sheets.size * sides.per_sheet
  claim every at, sheet in sheets {
    match sides {
      :single => result[at] == laid_out[sheet - 1]
      :double =>
        result[2 * at] == laid_out[2 * sheet - 2] and result[2 * at + 1] == laid_out[2 * sheet - 1]
    }
  }

  var picked = List<Page>()
  for sheet in sheets {
    picked.extend(laid_out[(sheet - 1) * sides.per_sheet..sheet * sides.per_sheet])
  }

  picked
}

spec fn blank_fronts(first: Int, sides: Sides) -> Int {
  if sides is :double and first % 2 == 0 { 1 } else { 0 }
}

pub spec fn sheets_in(first: Int, last: Int, sides: Sides) -> Int {
  used_sides = blank_fronts(first, sides) + last - first + 1
  if sides is :double { (used_sides + 1) / 2 } else { used_sides }
}

// The book's pages that are on a sheet, front first, with none for a blank side.
pub spec fn pages_on(span: Span, sides: Sides, sheet: Int) -> [Int?] {
  if sides is :single { return [span.page(span.first + sheet - 1)] }

  front = span.first - blank_fronts(span.first, sides) + 2 * (sheet - 1)
  [span.page(front), span.page(front + 1)]
}

spec fn Span.page(self, number: Int) -> Int? {
  if @first <= number <= @last { number } else { none }
}

pub spec fn sheet_bytes(span: Span, pages: [Page], sides: Sides, sheet: Int) -> [u8] {
  pages_on(span, sides, sheet).flat_map(side => side_bytes(span, pages, side) + [0x0c])
}

spec fn side_bytes(span: Span, pages: [Page], side: Int?) -> [u8] {
  if side is some(number) { pages.get(number - span.first) else [] } else { ['\r', '\n'] }
}
