// Page sizes, and what a branch can emboss and bind.
import json { Json }

pub type Cells = Int where 1 <= it <= 200
pub type Lines = Int where 1 <= it <= 200
pub type SheetLimit = Int where 1 <= it <= 1_000

// How many sides of a sheet are embossed.
pub type Sides = single | double

// A branch's embosser, paper and binder. `max_sheets` is the most that one volume may have.
pub data Limits {
  cells_per_line: Cells,
  lines_per_page: Lines,
  sides: Sides,
  max_sheets: SheetLimit,
}

pub Limits is Json
