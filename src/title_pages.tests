import error
import ./paper { Cells, Format, PageNumber }

// Checks title pages for a book of three lines to a page, whose print pages are these.
fn template(
  braille: Str,
  numbers: [Str] = ["1"],
  labels: [(Str, Str)] = [],
  cells: Cells = 40,
  page_count: PageNumber = 10,
) -> Template {
  book = Book {
    title: "Miramar",
    format: Format { cells_per_line: cells, lines_per_page: 3 },
    page_count,
    uploaded_by: "",
    uploaded_at: Moment.epoch(),
  }

  draft = Draft {
    braille,
    labels: labels.map(((number, label)) => Label { number, braille: label }),
  }

  Template(draft, book, numbers.map(number => PrintPage { number, page: 1 }))
}

// Returns the field for which they're refused.
fn fault(check: fn() -> Template fails error.Error) -> Text? {
  _ = check() catch e {
    expect e.status == 400
    return error.field_of(e)
  }

  none
}

test "there are 1 to 10 pages, and their file may end as an upload's does" {
  ending = each("", "\u{c}", "\u{c}\r\n\u{1a}", "\u{c} \r\n \u{1a}")
  expect template("{"A\u{c}".repeat(9)}B{ending}").pages.size == 10
  form_feeds = "\u{c}".repeat(10_001)
  for braille in ["", "\r\n", "{"A\u{c}".repeat(10)}B{ending}", form_feeds[..], "A{form_feeds}"] {
    expect fault(() => template(braille)) == "braille"
  }
}

test "every page is braille, with no brace outside a marker" {
  odd = each(`{Volume}`, `}`, "\u{1b}", "ب", "\r", "\{to}\r\{to}", "\n\n\n")
  expect fault(() => template("A\u{c}B{odd}C")) == "braille"
}

test "a volume's number may be as wide as the book's page count" {
  line = `V {volume} OF {volumes}`
  expect template(line, cells: 12) succeeds
  expect template(line, cells: 11, page_count: 9) succeeds
  expect fault(() => template(line, cells: 11)) == "braille"
  expect fault(() => template(line, cells: 17, page_count: 10_000)) == "braille"

  // A marker's own name takes no room.
  expect template(`{volumes}`, cells: 2, page_count: 9) succeeds
}

test "a page may have a marker in every cell" {
  cells = each(1, 200)
  full = "{`{from}`.repeat(cells)}\r\n".repeat(3)
  expect template(full, labels: [("1", "A")], cells: cells) succeeds
  expect fault(() => template(full.repeat(2), labels: [("1", "A")], cells: cells)) == "braille"
}

test "either print page may be the one with the most cells" {
  (line, numbers) = (`{from}-{to}`, ["1", "100", "7"])
  for (labels, cells) in [([("1", "A")], 9), ([("100", "C")], 5), ([("7", "SEVEN")], 11)] {
    expect template(line, numbers, labels, cells) succeeds
    expect fault(() => template(line, numbers, labels, cells - 1)) == "braille"
  }
}

test "a print page is sent as its label, or else as its digits" {
  numbers = ["xii", "٣", "۱0", " 07 ", "5", "9".repeat(20)]
  expect template(`{to}`, numbers.map(number => number[..]), [
    (" XII", "XII"),
    ("٥", "E"),
  ]).print_cells == ["XII", "#C", "#AJ", "#JG", "E", "#{"I".repeat(20)}"]
}

test "pages that name print pages need cells for every one" {
  page = each("A\u{c}\{from}", `{to}`)
  expect fault(() => template(page, [])) == "braille"
  for number in ["xii", "1a", "1 2", "-1", "²", "１"] {
    expect fault(() => template(page, ["1", number])) == "labels"
    expect template(`{volume}`, ["1", number]) succeeds
  }

  expect template(`{volume}`, []) succeeds
}

test "each label is for a different one of the book's print pages" {
  page = each(`{from}`, "A")
  for other in ["2", "١"] {
    expect fault(() => template(page, labels: [("1", "A"), (other, "B")])) == "labels[1].number"
  }
}
