// Why a page still fits if one of its lines loses cells.
part of brf

pub proof fn fewer_cells_fit(before: [u8], wide: [u8], narrow: [u8], after: [u8], format: Format) {
  require is_cells(wide) and is_cells(narrow) and narrow.size <= wide.size
  require fits(before + wide + after, format)
  claim fits(before + narrow + after, format)

  spec long = before + wide + after
  spec short = before + narrow + after
  spec lost = wide.size - narrow.size
  spec width = format.cells_per_line
  prove every at in 0..before.size { short[at] == long[at] }
  prove every at in before.size..before.size + narrow.size { short[at] is ' '..='~' }
  prove every at in before.size..before.size + wide.size { long[at] is ' '..='~' }
  prove every at in before.size + narrow.size..short.size { short[at] == long[at + lost] }
  prove every at in before.size + wide.size..long.size { long[at] == short[at - lost] }
  prove every next in 1..short.size { short[next - 1] != '\r' or short[next] == '\n' }
  prove every end in width..short.size { has_line_end(short, end - width, end) } by {
    prove has_line_end(long, end - width, end)
    prove has_line_end(long, end + lost - width, end + lost)
    cases end - width < before.size + narrow.size
  }

  prove wide.count(byte => byte == '\n') == 0 and narrow.count(byte => byte == '\n') == 0
  prove short.is_empty()
      or short[..short.size - 1].count(byte => byte == '\n') < format.lines_per_page by {
    cases after.is_empty()
  }
}
