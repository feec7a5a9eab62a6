// Page sizes, and what a branch can emboss and bind.
import json { Json }

pub type Cells = Int where 1 <= it <= 200
pub type Lines = Int where 1 <= it <= 200
pub type SheetLimit = Int where 1 <= it <= 1_000

// How many sides of a sheet are embossed.
pub table Sides | per_sheet: Int {
  single        | 1
  double        | 2
}

// A branch's embosser, paper and binder. `max_sheets` is the most that one volume may have.
pub data Limits {
  cells_per_line: Cells,
  lines_per_page: Lines,
  sides: Sides,
  max_sheets: SheetLimit,
}

pub Limits is Json

// The size of page that a book was laid out for.
pub data Format { cells_per_line: Cells, lines_per_page: Lines }
pub Format is Json

pub const max_pages = 10_000

// A braille page's place in its book.
pub type PageNumber = Int where 1 <= it <= max_pages

pub const max_title_pages = 10

// How many sheets a volume's title pages take.
pub type TitleSheets = Int where 0 <= it <= max_title_pages
