// Lists of sheets as an operator writes them, such as "3,7-9,20-". An open range runs to the end.
import error

pub type Invalid = malformed | out_of_range

// Like `parse`, but fails with a 400 that names the request's field.
pub fn from_request(field: Str, text: Str, sheet_count: Size) -> List<Int> {
  parse(text, sheet_count) catch invalid {
    why: error.Sentence = match invalid {
      :malformed => "must be a list of sheets, such as 3,7-9"
      :out_of_range => "must be sheets from 1 to {sheet_count}"
    }

    fail error.with_field(error.bad_request(why), field)
  }
}

// Returns the sheets in order and each once, however they were written. "" has none.
pub fn parse(text: Str, sheet_count: Size) -> List<Int> {
  claim if succeeds {
    every sheet in result { 1 <= sheet <= sheet_count }
  }

  if text.is_blank() { return [] }

  var is_listed = List.filled(sheet_count, false)
  for part in text.split(',') {
    (first, last) = parse_range(part, sheet_count)
    for sheet in first..=last { is_listed[sheet - 1] = true }
  }

  positions_of(true, is_listed)
}

fn parse_range(text: Str, sheet_count: Size) -> (Int, Int) {
  (from, to) = text.cut('-')
  first = parse_sheet(from, sheet_count)
  end = to else return (first, first)
  last = if end.is_blank() { sheet_count } else { parse_sheet(end, sheet_count) }
  if last < first { fail Invalid.malformed }
  (first, last)
}

fn parse_sheet(text: Str, sheet_count: Size) -> Int {
  number = text.trim().to_u64() else fail Invalid.malformed
  if not (1 <= number <= sheet_count) { fail Invalid.out_of_range }
  Int(number)
}

// Returns the sheets whose mark is `wanted`, where sheet 1 has the first mark.
pub fn positions_of(wanted: Bool, marks: [Bool]) -> List<Int> {
  claim every sheet in result { 1 <= sheet <= marks.size and marks[sheet - 1] == wanted }
  claim every index, mark in marks {
    if mark == wanted { result.has(index + 1) }
  }

  claim every at in 1..result.size { result[at - 1] < result[at] }

  var sheets = List<Int>()
  for index, mark in marks {
    if mark == wanted { sheets.push(index + 1) }
  }

  sheets
}

// Writes rising sheets as briefly as `parse` can read them back, but with no open range.
pub fn text(sheets: [Int]) -> Text {
  var parts = List<Text>(), start = 0
  for at, sheet in sheets {
    if sheets.get(at + 1) == sheet + 1 { continue }
    parts.push(if at == start { "{sheet}" } else { "{sheets[start]}-{sheet}" })
    start = at + 1
  }

  parts.join(",")
}
