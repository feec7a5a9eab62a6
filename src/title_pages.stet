// The pages that begin each volume of a book, and the checks that they pass as they're set.
import json { Json }
import ./book { Book }
import ./brf { Page, fits, is_cells }
import ./markers { Values, are_digits, filled, in_braille }
import ./paper { Sides, TitleSheets, max_title_pages }
import ./print_pages { PrintNumber, PrintPage, key }
import ./refusals { bad_field }
import ./sheets { Span }

pub type LabelCells = Text
  where 1 <= it.size <= 20 and it.bytes.all(b => b is ' '..='~'),
    "must have 1 to 20 cells of ASCII braille"

// The cells to send for a print page.
pub data Label { number: PrintNumber, braille: LabelCells }
pub Label is Json

// Title pages as a transcriber sets them.
pub data Draft { braille: Text, labels: List<Label> = [] }
pub Draft is Json

// The pages with their markers still in them. `print_cells` has what's sent for each of the book's
// print pages, or is empty if no marker asks for one.
pub data Template { pages: List<Page>, print_cells: List<Text> }
  where 1 <= pages.size <= max_title_pages

// A book's title pages. The draft is only kept to be shown.
pub data TitlePages { draft: Draft, template: Template }

// Fails with a 400 that says where the first fault is.
pub fn Template.new(draft: Draft, book: Book, listed: [PrintPage]) -> Template {
  claim if succeeds {
    result.pages == brf.pages_in(brf.without_ending(draft.braille))
      and not result.pages[0].is_empty()
      and result.is_for(book, listed)
      and every index, cells in result.print_cells {
        is_spelling(cells, listed[index].number, draft.labels)
      }
  }

  pages = split_draft(draft.braille)
  labels = index_labels(draft.labels, listed)
  needs_cells = pages.any(page => markers.has_print_marker(page))
  template = Template { pages, print_cells: if needs_cells { spell(listed, labels) } else { [] } }
  template.check_fit(book)
  template
}

// They're put on sheets as a book's first pages would be.
pub fn Template.span(self) -> Span {
  claim result.first == 1 and result.last == @pages.size

  Span { first: 1, last: @pages.size }
}

pub fn title_sheets(template: Template?, sides: Sides) -> TitleSheets {
  claim result == (template?.pages.size else 0).ceil_div(sides.per_sheet)

  if template is some(found) { found.span().sheet_count(sides) } else { 0 }
}

// Returns what the markers stand for in the volume that has this span.
pub fn Template.values(
  self,
  volume: Size,
  volumes: Size,
  listed: [PrintPage],
  span: Span,
) -> Values {
  claim result == @values_for(volume, volumes, listed, span)

  ends = if @print_cells.is_empty() { none } else { print_pages.ends_on(listed, span) }
  Values {
    volume,
    volumes,
    print_pages: ends.map(((from, to)) => (@print_cells[from], @print_cells[to])),
  }
}

// Whether the pages are braille that fits is left to `check_fit`, which fills in their markers.
fn split_draft(braille: Str) -> List<Page> {
  miscounted = bad_field("braille", "must have 1 to {max_title_pages} pages")
  pages = brf.split_file(braille) catch invalid {
    fail if invalid is :form_feed_first { refusals.form_feed_first() } else { miscounted }
  }

  if pages.size > max_title_pages { fail miscounted }
  if pages.find_where(page => markers.has_stray_brace(page)) is some(index) {
    fail bad_field("braille", "page {index + 1} has a brace that isn't part of a marker")
  }

  pages
}

// Returns each label's cells, under its print page's key.
fn index_labels(labels: [Label], listed: [PrintPage]) -> Map<Text, LabelCells> {
  claim if succeeds { is_index_of(result, labels) }

  known = Set.of(listed.map(print_page => key(print_page.number)))
  var found = Map<Text, LabelCells>()
  for index, label in labels {
    number = key(label.number)
    if not known.has(number) {
      fail bad_field("labels[{index}].number", "isn't one of the book's print pages")
    }

    if found.has(number) { fail bad_field("labels[{index}].number", "is listed twice") }
    found[number] = label.braille
  }

  found
}

// Returns the cells for each print page.
fn spell(listed: [PrintPage], labels: Map<Text, LabelCells>) -> List<Text> {
  claim if succeeds {
    result.size == listed.size and every index, cells in result {
      number = key(listed[index].number)
      is_cells(cells) and match labels.get(number) {
        some(label) => cells == label
        none => are_digits(number) and cells == in_braille(number)
      }
    }
  }

  if listed.is_empty() {
    fail bad_field("braille", "names print pages, and the book has none")
  }

  var spelled = List<Text>()
  for index, print_page in listed {
    number = key(print_page.number)
    cells = labels.get(number) else markers.number(number)
    spelled.push(
      cells
        else fail bad_field("labels", "has none for print_pages[{index}], which isn't all digits")
    )
  }

  spelled
}

// No volume's markers are wider than these, so no job has to check the pages again.
fn Template.check_fit(self, book: Book) {
  proved require every cells in @print_cells { is_cells(cells) }
  claim if succeeds { @always_fits(book) }

  widest = Values {
    volume: book.page_count,
    volumes: book.page_count,
    print_pages: @print_cells.max_by(cells => cells.size).map(cells => (cells, cells)),
  }

  // A page with more bytes can't fit, and might take too much memory once it's filled in.
  max_bytes =
    book.format.lines_per_page * (book.format.cells_per_line * markers.max_bytes_per_cell + 2)
  for index, page in @pages {
    if page.size > max_bytes {
      fail bad_field("braille", "page {index + 1} is too wide or too long")
    }

    if brf.first_fault(markers.fill(page, widest), book.format) is some((line, fault)) {
      fail refusals.bad_page(index + 1, line, fault, book.format)
    }
  }

  prove every values: Values {
    every page in @pages {
      if @may_have(values, book) { fits(filled(page, values), book.format) }
    }
  } by {
    if @may_have(values, book) {
      markers.narrower_values_fit([], page, values, widest, book.format)
    }
  }
}

pub spec fn Template.values_for(
  self,
  volume: Size,
  volumes: Size,
  listed: [PrintPage],
  span: Span,
) -> Values {
  if print_pages.ends_on(listed, span) is some((first, last))
      and @print_cells.get(first) is some(from)
      and @print_cells.get(last) is some(to) {
    Values { volume, volumes, print_pages: (from, to) }
  } else {
    Values { volume, volumes, print_pages: none }
  }
}

// It has cells for each of the book's print pages if it names any, and it fits in every volume.
pub spec fn Template.is_for(self, book: Book, listed: [PrintPage]) -> Bool {
  @print_cells.size == (if @names_print_pages() { listed.size } else { 0 }) and @always_fits(book)
}

pub spec fn Template.names_print_pages(self) -> Bool {
  any page in @pages { page.contains(`{from}`) or page.contains(`{to}`) }
}

spec fn Template.always_fits(self, book: Book) -> Bool {
  every values: Values {
    every page in @pages {
      if @may_have(values, book) { fits(filled(page, values), book.format) }
    }
  }
}

// No volume has less than a page.
spec fn Template.may_have(self, values: Values, book: Book) -> Bool {
  values.volume <= book.page_count
    and values.volumes <= book.page_count
    and if values.print_pages is some((from, to)) {
      @print_cells.has(from) and @print_cells.has(to)
    }
}

// A print page is sent as its label, or as its digits if it has none.
spec fn is_spelling(cells: [u8], number: Str, labels: [Label]) -> Bool {
  if any label in labels { key(label.number) == key(number) } {
    every label in labels {
      if key(label.number) == key(number) { cells == label.braille }
    }
  } else {
    are_digits(key(number)) and cells == in_braille(key(number))
  }
}

spec fn is_index_of(index: Map<Text, LabelCells>, labels: [Label]) -> Bool {
  (every label in labels { index.get(key(label.number)) == label.braille })
    and every number, _ in index {
      any label in labels { key(label.number) == number }
    }
}
