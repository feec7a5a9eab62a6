// What a branch's embosser may be sent.
import error
import ./paper { Format, Limits }

// A line or a page that overflows is wrapped by the embosser, which shifts all that follows it.
pub fn check_fit(format: Format, limits: Limits) {
  claim succeeds
    == (format.cells_per_line <= limits.cells_per_line
      and format.lines_per_page <= limits.lines_per_page)

  if format.cells_per_line > limits.cells_per_line {
    fail error.conflict(
      "the book has {format.cells_per_line} cells in a line, and the branch takes {limits.cells_per_line}",
      code: "too_wide",
    )
  }

  if format.lines_per_page > limits.lines_per_page {
    fail error.conflict(
      "the book has {format.lines_per_page} lines on a page, and the branch takes {limits.lines_per_page}",
      code: "too_long",
    )
  }
}
