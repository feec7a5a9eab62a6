// What a branch's embosser may be sent.
import error
import ./paper { Format, Limits, Sides }

// A line or a page that overflows is wrapped by the embosser, which shifts all that follows it.
pub fn check_fit(format: Format, limits: Limits) {
  claim succeeds == fits(format, limits)

  if format.cells_per_line > limits.cells_per_line {
    fail error.conflict(
      "the book has {format.cells_per_line} cells in a line, and the branch takes {limits.cells_per_line}",
      code: "too_wide",
    )
  }

  if format.lines_per_page > limits.lines_per_page {
    fail error.conflict(
      "the book has {format.lines_per_page} lines on a page, and the branch takes {limits.lines_per_page}",
      code: "too_long",
    )
  }
}

// Sheets that were laid out for the other kind of embosser would have their pages paired wrongly.
pub fn check_sides(sides: Sides, limits: Limits) {
  claim succeeds == (sides == limits.sides)

  if sides != limits.sides {
    fail error.conflict(
      "the sheets are {sides}-sided, and the branch is now {limits.sides}-sided",
      code: "sides_changed",
    )
  }
}

pub fn check_room(title_sheets: Int, limits: Limits) {
  claim succeeds == (title_sheets < limits.max_sheets)

  if title_sheets >= limits.max_sheets {
    fail error.conflict(
      "the title pages leave no sheet for the book, since the branch binds {limits.max_sheets}",
      code: "too_thick",
    )
  }
}

// The branch's limit may have been lowered since the volume was planned.
pub fn check_binding(sheet_count: Int, limits: Limits) {
  claim succeeds == (sheet_count <= limits.max_sheets)

  if sheet_count > limits.max_sheets {
    fail error.conflict(
      "the volume has {sheet_count} sheets, and the branch now binds {limits.max_sheets}",
      code: "too_thick",
    )
  }
}

pub spec fn fits(format: Format, limits: Limits) -> Bool {
  format.cells_per_line <= limits.cells_per_line and format.lines_per_page <= limits.lines_per_page
}
