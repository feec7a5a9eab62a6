// Why a file is its sheets, one after another.
part of sheets

proof fn sides_make_sheets(span: Span, pages: [Page], sides: Sides, sheets: [Int], picked: [Page]) {
  require picked.size == sheets.size * sides.per_sheet
  require every at, sheet in sheets {
    on = pages_on(span, sides, sheet)
    match sides {
      :single => picked[at] == side_bytes(span, pages, on[0])
      :double => picked[2 * at] == side_bytes(span, pages, on[0])
        and picked[2 * at + 1] == side_bytes(span, pages, on[1])
    }
  }

  decreases sheets.size
  claim brf.joined(picked) == sheets.flat_map(sheet => sheet_bytes(span, pages, sides, sheet))

  last = sheets.last() else return
  earlier = picked.size - sides.per_sheet
  sides_make_sheets(span, pages, sides, sheets[..sheets.size - 1], picked[..earlier])
  prove brf.joined(picked[earlier..]) == sheet_bytes(span, pages, sides, last) by { cases sides }
  prove picked == picked[..earlier] + picked[earlier..]
  prove sheets == sheets[..sheets.size - 1] + [last]
}
