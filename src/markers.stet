// The markers that a title page may have, and the cells that are sent in their place.
part proofs/markers

import ./brf { Page, fits, is_cells }
import ./paper { Format }

table Marker | text: Str {
  volume     | `{volume}`
  volumes    | `{volumes}`
  from       | `{from}`
  to         | `{to}`
}

// No marker has more bytes than this, and each stands for at least one cell.
pub const max_bytes_per_cell = Marker.volumes.text.size

// What one volume's markers stand for. `print_pages` has the cells for its first and its last.
pub data Values { volume: Size, volumes: Size, print_pages: (Text, Text)? }

// Returns the page as it's sent. Cells that stand for a marker are never read as markers again.
pub fn fill(page: [u8], values: Values) -> Page {
  claim result == filled(page, values)

  var sent = Page(), rest = page
  while rest.find_where(byte => byte is '\r' | '\n') is some(end) {
    invariant sent + filled(rest, values) == filled(page, values)

    sent.extend(fill_line(rest[..end], values))
    sent.push(rest[end])
    rest = rest[end + 1..]
  }

  sent.extend(fill_line(rest, values))
  sent
}

// A line has no cells if one of its markers has nothing to stand for.
fn fill_line(line: [u8], values: Values) -> List<u8> {
  claim result == (replaced(line, values) else [])

  var cells = List<u8>(), rest = line
  while not rest.is_empty() {
    invariant match replaced(rest, values) {
      some(others) => replaced(line, values) == some(cells + others)
      none => replaced(line, values) is none
    }

    if first_marker(rest) is some(marker) {
      cells.extend(values.cells_for(marker) else return [])
      rest = rest[marker.text.size..]
    } else {
      cells.push(rest[0])
      rest = rest[1..]
    }
  }

  cells
}

// Returns the marker that these bytes start with.
fn first_marker(bytes: [u8]) -> Marker? {
  if not bytes.starts_with(`{`) { return none }
  Marker.all.first_where(marker => bytes.starts_with(marker.text))
}

fn Values.cells_for(self, marker: Marker) -> Text? {
  match marker {
    :volume => number("{@volume}")
    :volumes => number("{@volumes}")
    :from => (try @print_pages).0
    :to => (try @print_pages).1
  }
}

// Writes Western digits in braille, or returns none if the text has anything else.
pub fn number(digits: [u8]) -> Text? {
  claim (result is not none) == are_digits(digits)
  claim if result is some(written) { written == in_braille(digits) }

  var cells = "#"
  for digit in digits {
    match digit {
      '0' => cells.push('J')
      '1'..='9' => cells.push(digit - '1' + 'A')
      else => return none
    }
  }

  if digits.is_empty() { none } else { cells }
}

pub fn has_print_marker(page: [u8]) -> Bool {
  claim result == (page.contains(`{from}`) or page.contains(`{to}`))

  page.contains(Marker.from.text) or page.contains(Marker.to.text)
}

// Any brace that's left once the markers are gone isn't part of one.
pub fn has_stray_brace(page: [u8]) -> Bool {
  fill(page, Values { volume: 1, volumes: 1, print_pages: ("", "") }).any(byte => byte is '{' | '}')
}

// Each line has its markers replaced, or else has no cells. Its line end stays.
pub spec fn filled(page: [u8], values: Values) -> [u8] {
  decreases page.size

  end = page.find_where(byte => byte is '\r' | '\n') else return replaced(page, values) else []
  (replaced(page[..end], values) else []) + [page[end]] + filled(page[end + 1..], values)
}

// This is none if the line names a print page, and the volume has none.
spec fn replaced(line: [u8], values: Values) -> [u8]? {
  decreases line.size

  if line.is_empty() { return [] }
  (size, cells) = first_piece(line, values)
  (try cells) + (try replaced(line[size..], values))
}

// The size of the marker or the cell that a line starts with, and what's sent for it.
spec fn first_piece(line: [u8], values: Values) -> (Int, [u8]?) {
  require not line.is_empty()
  claim 1 <= result.0 <= line.size

  if appears_at(line, `{volume}`, 0) { return (8, in_braille(decimal(values.volume))) }
  if appears_at(line, `{volumes}`, 0) { return (9, in_braille(decimal(values.volumes))) }
  if appears_at(line, `{from}`, 0) { return (6, values.print_pages.map(ends => ends.0.bytes)) }
  if appears_at(line, `{to}`, 0) { return (4, values.print_pages.map(ends => ends.1.bytes)) }
  (1, [line[0]])
}

pub spec fn are_digits(text: [u8]) -> Bool {
  not text.is_empty() and every byte in text { '0' <= byte <= '9' }
}

pub spec fn in_braille(digits: [u8]) -> [u8] {
  claim is_cells(result) and result.size == digits.size + 1

  "#" + digits.map(digit => "JABCDEFGHI".get(digit - '0') else '?')
}

// No marker stands for more cells than it does in `widest`.
pub spec fn Values.are_within(self, widest: Values) -> Bool {
  @volume <= widest.volume and @volumes <= widest.volumes and match widest.print_pages {
    some((widest_from, widest_to)) => is_cells(widest_from)
      and is_cells(widest_to)
      and if @print_pages is some((from, to)) {
        is_cells(from)
          and is_cells(to)
          and from.size <= widest_from.size
          and to.size <= widest_to.size
      }
    none => @print_pages is none
  }
}
