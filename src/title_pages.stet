// The pages that begin each volume of a book, and the checks that they pass as they're set.
import json { Json }
import ./book { Book }
import ./brf { Page }
import ./manuscript { bad_field, describe_fault }
import ./markers { Values }
import ./paper { Sides, TitleSheets, max_title_pages }
import ./print_pages { PrintNumber, PrintPage, key }
import ./sheets { Span }

pub type LabelCells = Text
  where 1 <= it.size <= 20 and it.bytes.all(b => b is ' '..='~'),
    "must have 1 to 20 cells of ASCII braille"

// The cells to send for a print page.
pub data Label { number: PrintNumber, braille: LabelCells }
pub Label is Json

// Title pages as a transcriber sets them.
pub data Draft { braille: Text, labels: List<Label> = [] }
pub Draft is Json

// The pages with their markers still in them. `print_cells` has what's sent for each of the book's
// print pages, or is empty if no marker asks for one.
pub data Template { pages: List<Page>, print_cells: List<Text> }
  where 1 <= pages.size <= max_title_pages

// A book's title pages. The draft is only kept to be shown.
pub data TitlePages { draft: Draft, template: Template }

// Fails with a 400 that says where the first fault is.
pub fn Template.new(draft: Draft, book: Book, listed: [PrintPage]) -> Template {
  pages = read_pages(draft.braille)
  labels = index_labels(draft.labels, listed)
  needs_cells = pages.any(page => markers.has_print_marker(page))
  template = Template { pages, print_cells: if needs_cells { spell(listed, labels) } else { [] } }
  template.check_fit(book)
  template
}

// They're put on sheets as a book's first pages would be.
pub fn Template.span(self) -> Span { Span { first: 1, last: @pages.size } }

pub fn title_sheets(template: Template?, sides: Sides) -> TitleSheets {
  if template is some(found) { found.span().sheet_count(sides) } else { 0 }
}

// Returns what the markers stand for in the volume that has this span.
pub fn Template.values(
  self,
  volume: Size,
  volumes: Size,
  listed: [PrintPage],
  span: Span,
) -> Values {
  claim result == @values_for(volume, volumes, listed, span)

  ends = if @print_cells.is_empty() { none } else { print_pages.ends_on(listed, span) }
  Values {
    volume,
    volumes,
    print_pages: ends.map(((from, to)) => (@print_cells[from], @print_cells[to])),
  }
}

fn read_pages(braille: Str) -> List<Page> {
  miscounted = bad_field("braille", "must have 1 to {max_title_pages} pages")
  pages = brf.split_file(braille) catch _ { fail miscounted }
  if pages.size > max_title_pages { fail miscounted }
  if pages.find_where(page => markers.has_stray_brace(page)) is some(index) {
    fail bad_field("braille", "page {index + 1} has a brace that isn't part of a marker")
  }

  pages
}

// Returns each label's cells, under its print page's key.
fn index_labels(labels: [Label], listed: [PrintPage]) -> Map<Text, Text> {
  known = Set.of(listed.map(print_page => key(print_page.number)))
  var found = Map<Text, Text>()
  for index, label in labels {
    number = key(label.number)
    if not known.has(number) {
      fail bad_field("labels[{index}].number", "isn't one of the book's print pages")
    }

    if found.has(number) { fail bad_field("labels[{index}].number", "is listed twice") }
    found[number] = label.braille
  }

  found
}

// Returns the cells for each print page.
fn spell(listed: [PrintPage], labels: Map<Text, Text>) -> List<Text> {
  if listed.is_empty() {
    fail bad_field("braille", "names print pages, and the book has none")
  }

  var spelled = List<Text>()
  for index, print_page in listed {
    number = key(print_page.number)
    cells = labels.get(number) else markers.number(number)
    spelled.push(
      cells
        else fail bad_field("labels", "has none for print_pages[{index}], which isn't all digits")
    )
  }

  spelled
}

// No volume's markers are wider than these, so no job has to check the pages again.
fn Template.check_fit(self, book: Book) {
  widest = Values {
    volume: book.page_count,
    volumes: book.page_count,
    print_pages: @print_cells.max_by(cells => cells.size).map(cells => (cells, cells)),
  }

  // A page with more bytes can't fit, and might take too much memory once it's filled in.
  max_bytes =
    book.format.lines_per_page * (book.format.cells_per_line * markers.max_bytes_per_cell + 2)
  for index, page in @pages {
    if page.size > max_bytes {
      fail bad_field("braille", "page {index + 1} is too wide or too long")
    }

    if brf.first_fault(markers.fill(page, widest), book.format) is some((line, fault)) {
      fail bad_field("braille", describe_fault(index + 1, line, fault, book.format))
    }
  }
}

pub spec fn Template.values_for(
  self,
  volume: Size,
  volumes: Size,
  listed: [PrintPage],
  span: Span,
) -> Values {
  if print_pages.ends_on(listed, span) is some((first, last))
      and @print_cells.get(first) is some(from)
      and @print_cells.get(last) is some(to) {
    Values { volume, volumes, print_pages: (from, to) }
  } else {
    Values { volume, volumes, print_pages: none }
  }
}
