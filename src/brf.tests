const small = Format { cells_per_line: 4, lines_per_page: 2 }

fn texts(file: Str) -> List<Text> { read_pages(file, small).map(page => page.utf8_lossy()) }

test "pages keep their bytes, however the file ends" {
  ending = each("", "\u{c}", "\u{c}\r\n", "\u{1a}", "\u{c}\u{1a}", "\u{c}\r\n\u{1a}")
  expect texts("AB \r\n,C\r\n\u{c}#A\n{ending}") == ["AB \r\n,C\r\n", "#A\n"]
}

test "blank pages are pages, but the first needs a byte" {
  expect texts("\r\n\u{c}\u{c}A\u{c}\r\n\u{c}\u{c}") == ["\r\n", "", "A", "\r\n", ""]
  expect texts("\u{c}A\u{c}\r\n\u{c}\u{c}") fails Invalid.form_feed_first
}

test "a full page fits, and one more cell or line doesn't" {
  expect texts("ABCD\r\nEFGH\r\n").size == 1 and texts("ABCD\nEFGH\r").size == 1
  expect texts("A\u{c}B\r\nABCDE") fails Invalid.at(2, 2, :too_wide)
  expect texts("ABCD \r\n") fails Invalid.at(1, 1, :too_wide)
  expect texts("A\nB\nC") fails Invalid.at(1, 3, :too_long)
  expect texts("A\nB\n\n") fails Invalid.at(1, 3, :too_long)
}

test "embosser commands and other text aren't braille" {
  odd = each("\u{1b}", "\t", "\u{0}", "\u{7f}", "\u{1a}", "\r", "ب", "⠁")
  expect texts("A\nB{odd}C") fails Invalid.at(1, 2, :not_braille)
}

test "a carriage return can't start a line again, but may end a page" {
  expect texts(each("AB\rCD", "\rA", "A\r\r\n")) fails Invalid.at(1, 1, :not_braille)
  expect texts("AB\r\u{c}C") == ["AB\r", "C"]
}

test "a book has from 1 to 10,000 pages" {
  expect texts(each("", "\r\n", "\u{1a}")) fails Invalid.no_pages
  expect texts("A\u{c}".repeat(10_000) + each("", " ")).size == 10_000
  expect texts("A\u{c}".repeat(10_000) + each("A", "A\u{c}")) fails Invalid.too_many_pages
}

type Line = List<u8> where it.size <= 4
type Lines = List<Line> where it.size <= 2
type FirstLines = List<Line> where 1 <= it.size <= 2

// Any page but the first may have no bytes.
fn book_of(first: FirstLines, rest: [Lines]) -> List<Page> {
  [page_of(first)] + rest.map(lines => page_of(lines))
}

fn page_of(lines: [Line]) -> Page {
  lines.flat_map(line => concat([line.map(cell => ' ' + cell % 95), "\r\n"]))
}

test "any pages that fit are read back as they were written" (
  first: FirstLines,
  rest: List<Lines>,
) {
  pages = book_of(first, rest)
  expect read_pages(write_pages(pages), small) == pages
}

type Blank = space | carriage_return | line_feed

test "stray bytes around a book never add a page, or change one" (
  first: FirstLines,
  rest: List<Lines>,
  after: List<Blank>,
  has_ctrl_z: Bool,
) {
  pages = book_of(first, rest)
  var file = write_pages(pages) + after.map(blank => " \r\n"[Int(blank)])
  if has_ctrl_z { file.push(0x1a) }

  expect read_pages(file, small) == pages
  expect read_pages(concat(["\u{c}", file]), small) fails Invalid.form_feed_first
}
