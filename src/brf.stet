// BRF files, which hold one ASCII character for each braille cell and a form feed after each page.
part proofs/brf

import ./paper { Format, max_pages }

const form_feed: u8 = 0x0c
const end_of_file: u8 = 0x1a  // DOS programs write this last.

// A page's bytes as they were uploaded, without the form feed.
pub type Page = List<u8>

pub type Fault = not_braille | too_wide | too_long

pub type Invalid =
  | no_pages
  | too_many_pages
  | form_feed_first
  | at(page: Int, line: Int, fault: Fault)

// Returns a file's pages, or fails unless they're all braille and all fit the format.
pub fn read_pages(file: [u8], format: Format) -> List<Page> {
  claim if succeeds { 1 <= result.size <= max_pages and are_pages_of(result, file) }
  claim if succeeds {
    every page in result { fits(page, format) }
  }

  // A good file is never refused.
  spec found = pages_in(without_ending(file))
  claim succeeds == (may_be_book(found) and every page in found { fits(page, format) })
  claim if succeeds { result == found }

  pages = split_file(file)
  for index, page in pages {
    if first_fault(page, format) is some((line, fault)) { fail Invalid.at(index + 1, line, fault) }
  }

  pages
}

// Returns a file's pages, whatever is on them.
pub fn split_file(file: [u8]) -> List<Page> {
  spec found = pages_in(without_ending(file))
  claim succeeds == may_be_book(found)
  claim if succeeds { result == found and are_pages_of(result, file) }

  // Neither a form feed before the book nor spaces after it ever add a page.
  claim if file.first() == 0x0c { fails }
  claim if succeeds and is_blank_after_form_feed(without_ending(file)) {
    result.size == file.count(byte => byte == 0x0c)
  }

  if file.first() == form_feed { fail Invalid.form_feed_first }

  // Count first, since a file of form feeds would take far more memory once it's split.
  if file.count(byte => byte == form_feed) > max_pages { fail Invalid.too_many_pages }

  pages = split(if file.last() == end_of_file { file[..file.size - 1] } else { file })
  if pages.is_empty() { fail Invalid.no_pages }
  if pages.size > max_pages { fail Invalid.too_many_pages }
  pages
}

// Returns the file that embosses these pages.
pub fn write_pages(pages: [Page]) -> List<u8> {
  claim result == joined(pages)

  var file = List<u8>()
  for page in pages {
    file.extend(page)
    file.push(form_feed)
  }

  file
}

fn split(text: [u8]) -> List<Page> {
  claim joins_to(result, text) and result == pages_in(text)
  claim result.size >= text.count(byte => byte == form_feed)

  var pages = List<Page>(), start = 0
  for at, byte in text {
    invariant 0 <= start <= at and joined(pages) == text[..start]
    invariant not text[start..at].has(0x0c)
    invariant text.parts(0x0c) == pages + text[start..].parts(0x0c)

    if byte == form_feed {
      pages.push(copy text[start..at])
      start = at + 1
    }
  }

  // The last page may lack its form feed, but stray spaces and line ends after one aren't a page.
  rest = text[start..]
  proof parts_one(rest, 0x0c)
  is_stray = rest.all(byte => byte is '\r' | '\n' or (byte == ' ' and not pages.is_empty()))
  if not is_stray { pages.push(copy rest) }
  pages
}

// Returns the first line that an embosser would get wrong, and why. Spaces at the end of a line
// count as cells, since an embosser wraps them too.
pub fn first_fault(page: [u8], format: Format) -> (Int, Fault)? {
  claim (result is none) == fits(page, format)

  var line = 1, cells = 0
  for at, byte in page {
    invariant 0 <= cells <= at and (cells == at or page[at - cells - 1] is '\r' | '\n')
    invariant every earlier in at - cells..at { page[earlier] is ' '..='~' }
    invariant line == 1 + page[..at].count(each => each == '\n')

    if line > format.lines_per_page { return (line, :too_long) }

    match byte {
      ' '..='~' => cells += 1
      '\n' => {
        line += 1
        cells = 0
      }
      // In the middle of a line, a carriage return would emboss cells on top of others.
      '\r' if at + 1 == page.size or page[at + 1] == '\n' => cells = 0
      else => return (line, :not_braille)
    }

    if cells > format.cells_per_line { return (line, :too_wide) }
  }

  none
}

pub spec fn joined(pages: [Page]) -> [u8] { pages.flat_map(page => page + [0x0c]) }

// The pages are the text, give or take the last form feed and any spaces and line ends after it.
spec fn joins_to(pages: [Page], text: [u8]) -> Bool {
  whole = joined(pages)
  whole == text + [0x0c]
    or (whole.size <= text.size
      and whole == text[..whole.size]
      and every byte in text[whole.size..] { byte is ' ' | '\r' | '\n' })
}

spec fn are_pages_of(pages: [Page], file: [u8]) -> Bool { joins_to(pages, without_ending(file)) }

pub spec fn without_ending(file: [u8]) -> [u8] {
  if file.last() == 0x1a { file[..file.size - 1] } else { file }
}

// The pages are what's between the form feeds. What follows the last is one too, unless it's only
// spaces and line ends. A text with no form feed is a page unless it's only line ends.
pub spec fn pages_in(text: [u8]) -> [[u8]] {
  parts = text.parts(0x0c)
  is_stray = every byte in parts[parts.size - 1] {
    byte is '\r' | '\n' or (byte == ' ' and parts.size > 1)
  }

  if is_stray { parts[..parts.size - 1] } else { parts }
}

// A first page with no bytes might be a blank page or a stray form feed.
pub spec fn may_be_book(pages: [[u8]]) -> Bool {
  1 <= pages.size <= max_pages and not pages[0].is_empty()
}

spec fn is_blank_after_form_feed(text: [u8]) -> Bool {
  any at in 0..text.size {
    text[at] == 0x0c and every byte in text[at + 1..] { byte is ' ' | '\r' | '\n' }
  }
}

// A page fits if it has only cells and line ends, no more cells in a row than a line holds, and
// nothing after its last line. A carriage return has to end its line, or the cells after it would
// be embossed on top of those before.
pub spec fn fits(page: [u8], format: Format) -> Bool {
  (every byte in page { byte is ' '..='~' | '\r' | '\n' })
    and (every next in 1..page.size { page[next - 1] != '\r' or page[next] == '\n' })
    and (every end in format.cells_per_line..page.size {
      has_line_end(page, end - format.cells_per_line, end)
    })
    and (page.is_empty()
      or page[..page.size - 1].count(byte => byte == '\n') < format.lines_per_page)
}

pub spec fn is_cells(bytes: [u8]) -> Bool {
  every byte in bytes { byte is ' '..='~' }
}

spec fn has_line_end(page: [u8], first: Int, last: Int) -> Bool {
  any at in 0..page.size { first <= at <= last and page[at] is '\r' | '\n' }
}
