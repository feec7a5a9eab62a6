// One volume of a job, and which of its sheets the branch has in hand.
import server/store
import ./paper { Sides, TitleSheets }
import ./sheet_list
import ./sheets { Span, sheets_in }

// `is_good` has a mark for each sheet, which is true once it's embossed and until it's spoiled.
// The title sheets come first.
pub type Volume { pub readonly span: Span, pub readonly is_good: List<Bool> }
pub Volume is store.Row, Equal

pub fn Volume.new(span: Span, sides: Sides, title_sheets: TitleSheets) -> Volume {
  claim result.span == span
    and result.is_good.size == title_sheets + sheets_in(span.first, span.last, sides)
  claim every is_good in result.is_good { not is_good }

  Volume { span, is_good: List.filled(title_sheets + span.sheet_count(sides), false) }
}

pub fn Volume.sheet_count(self) -> Size { @is_good.size }

pub fn Volume.needed(self) -> List<Int> {
  // No sheet is missed, and none is embossed twice.
  claim every index, is_good in @is_good { result.has(index + 1) != is_good }
  claim every sheet in result { 1 <= sheet <= @is_good.size }
  claim every at in 1..result.size { result[at - 1] < result[at] }

  sheet_list.positions_of(false, @is_good)
}

// A sheet that's in both lists came out of the embosser, but is spoiled.
pub fn Volume.report(edit self, embossed: [Int], spoiled: [Int]) {
  require every sheet in embossed { 1 <= sheet <= @is_good.size }
  require every sheet in spoiled { 1 <= sheet <= @is_good.size }
  claim @span == old @span and @is_good.size == (old @is_good).size
  claim every index, is_good in @is_good {
    is_good == (((old @is_good)[index] or embossed.has(index + 1)) and not spoiled.has(index + 1))
  }

  for sheet in embossed { @is_good[sheet - 1] = true }
  for sheet in spoiled { @is_good[sheet - 1] = false }
}
