// Why a page still fits if one of its lines loses cells.
part of brf

pub proof fn fewer_cells_fit(before: [u8], wide: [u8], narrow: [u8], after: [u8], format: Format) {
  require is_cells(wide) and is_cells(narrow) and narrow.size <= wide.size
  require fits(before + wide + after, format)
  claim fits(before + narrow + after, format)

  spec long = before + wide + after
  spec short = before + narrow + after
  spec lost = wide.size - narrow.size
  spec width = format.cells_per_line

  // A run of cells that's too long would be in the longer page too, at its place or moved along.
  prove every end in width..short.size { has_line_end(short, end - width, end) } by {
    prove has_line_end(long, end - width, end)  // At its place.
    prove has_line_end(long, end + lost - width, end + lost)
  }
}
