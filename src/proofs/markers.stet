// Why a page that fits with its markers at their widest fits in every volume.
part of markers

// `before` is the lines that are already filled in.
pub proof fn narrower_values_fit(
  before: [u8],
  page: [u8],
  values: Values,
  widest: Values,
  format: Format,
) {
  require values.are_within(widest) and fits(before + filled(page, widest), format)
  decreases page.size
  claim fits(before + filled(page, values), format)

  end = page.find_where(byte => byte is '\r' | '\n') else {
    narrower_line_fits(before, page, [], values, widest, format)
    return
  }

  spec after = [page[end]] + filled(page[end + 1..], widest)
  spec narrow = replaced(page[..end], values) else []
  narrower_line_fits(before, page[..end], after, values, widest, format)

  spec done = before + narrow + [page[end]]
  narrower_values_fit(done, page[end + 1..], values, widest, format)
}

proof fn narrower_line_fits(
  before: [u8],
  line: [u8],
  after: [u8],
  values: Values,
  widest: Values,
  format: Format,
) {
  require values.are_within(widest) and every byte in line { byte is not '\r' | '\n' }

  spec wide = replaced(line, widest) else []
  spec narrow = replaced(line, values) else []

  require fits(before + wide + after, format)

  claim fits(before + narrow + after, format)

  line_is_no_wider(line, values, widest)
  brf.fewer_cells_fit(before, wide, narrow, after, format)
}

proof fn line_is_no_wider(line: [u8], values: Values, widest: Values) {
  require values.are_within(widest) and every byte in line { byte is not '\r' | '\n' }
  decreases line.size
  claim if replaced(line, widest) is some(wide) {
    every byte in wide { byte is not '\r' | '\n' }
  }

  claim if replaced(line, values) is some(narrow) {
    replaced(line, widest) is some(wide)
      and narrow.size <= wide.size
      and if is_cells(wide) { is_cells(narrow) }
  }

  if line.is_empty() { return }
  number_is_no_wider(values.volume, widest.volume)
  number_is_no_wider(values.volumes, widest.volumes)
  line_is_no_wider(line[first_piece(line, values).0..], values, widest)
}

proof fn number_is_no_wider(number: Int, largest: Int) {
  require 0 <= number <= largest
  decreases largest
  claim decimal(number).size <= decimal(largest).size

  if number >= 10 { number_is_no_wider(number / 10, largest / 10) }
}
