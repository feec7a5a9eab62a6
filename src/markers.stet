// The markers that a title page may have, and the cells that are sent in their place.
import ./brf { Page }

table Marker | text: Str {
  volume     | `{volume}`
  volumes    | `{volumes}`
  from       | `{from}`
  to         | `{to}`
}

// No marker has more bytes than this, and each stands for at least one cell.
pub const max_bytes_per_cell = Marker.volumes.text.size

// What one volume's markers stand for. `print_pages` has the cells for its first and its last.
pub data Values { volume: Size, volumes: Size, print_pages: (Text, Text)? }

// Returns the page as it's sent. Cells that stand for a marker are never read as markers again.
pub fn fill(page: [u8], values: Values) -> Page {
  var sent = Page(), rest = page
  while rest.find_where(byte => byte is '\r' | '\n') is some(end) {
    sent.extend(fill_line(rest[..end], values))
    sent.push(rest[end])
    rest = rest[end + 1..]
  }

  sent.extend(fill_line(rest, values))
  sent
}

// A line has no cells if one of its markers has nothing to stand for.
fn fill_line(line: [u8], values: Values) -> List<u8> {
  var cells = List<u8>(), rest = line
  while not rest.is_empty() {
    if first_marker(rest) is some(marker) {
      cells.extend(values.cells_for(marker) else return [])
      rest = rest[marker.text.size..]
    } else {
      cells.push(rest[0])
      rest = rest[1..]
    }
  }

  cells
}

// Returns the marker that these bytes start with.
fn first_marker(bytes: [u8]) -> Marker? {
  if not bytes.starts_with(`{`) { return none }
  Marker.all.first_where(marker => bytes.starts_with(marker.text))
}

fn Values.cells_for(self, marker: Marker) -> Text? {
  match marker {
    :volume => number("{@volume}")
    :volumes => number("{@volumes}")
    :from => (try @print_pages).0
    :to => (try @print_pages).1
  }
}

// Writes Western digits in braille, or returns none if the text has anything else.
pub fn number(digits: [u8]) -> Text? {
  var cells = "#"
  for digit in digits {
    match digit {
      '0' => cells.push('J')
      '1'..='9' => cells.push(digit - '1' + 'A')
      else => return none
    }
  }

  if digits.is_empty() { none } else { cells }
}

pub fn has_print_marker(page: [u8]) -> Bool {
  page.contains(Marker.from.text) or page.contains(Marker.to.text)
}

// Any brace that's left once the markers are gone isn't part of one.
pub fn has_stray_brace(page: [u8]) -> Bool {
  fill(page, Values { volume: 1, volumes: 1, print_pages: ("", "") }).any(byte => byte is '{' | '}')
}
