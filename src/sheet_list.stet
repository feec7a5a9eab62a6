// Lists of sheets as an operator writes them, such as "3,7-9,20-". An open range runs to the end.
part proofs/sheet_list

import ./refusals { bad_field }

pub type Invalid = malformed | out_of_range

// Like `parse`, but fails with a 400 that names the request's field.
pub fn from_request(field: Str, text: Str, sheet_count: Size) -> List<Int> {
  claim succeeds == is_list(text, sheet_count)
  claim if succeeds { are_sheets_of(result, text, sheet_count) }
  claim if succeeds { result.is_empty() == is_blank(text) }

  parse(text, sheet_count) catch invalid {
    fail match invalid {
      :malformed => bad_field(field, "must be a list of sheets, such as 3,7-9")
      :out_of_range => bad_field(field, "must be sheets from 1 to {sheet_count}")
    }
  }
}

// Returns the sheets in order and each once, however they were written. "" has none.
pub fn parse(text: Str, sheet_count: Size) -> List<Int> {
  claim succeeds == is_list(text, sheet_count)
  claim if succeeds { are_sheets_of(result, text, sheet_count) }
  claim if succeeds { result.is_empty() == is_blank(text) }

  if text.is_blank() { return [] }

  var is_listed = List.filled(sheet_count, false)
  spec parts = text.parts(',')
  spec var done = 0
  for part in text.split(',') {
    invariant 0 <= done <= parts.size and _rest.remaining() == parts[done..]
    invariant every index, mark in is_listed {
      mark == any at in 0..done { range_has(parts[at], index + 1, sheet_count) }
    }

    (first, last) = parse_range(part, sheet_count)
    for sheet in first..=last { is_listed[sheet - 1] = true }
    spec done += 1
  }

  // A list that isn't blank has at least its first range's first sheet.
  prove is_listed[first_of(parts[0]) - 1]
  positions_of(true, is_listed)
}

fn parse_range(text: Str, sheet_count: Size) -> (Int, Int) {
  claim succeeds == is_range(text, sheet_count)
  claim if succeeds {
    result.0 == first_of(text) and result.1 == last_of(text, sheet_count)
  }

  (from, to) = text.cut('-')
  first = parse_sheet(from, sheet_count)
  end = to else return (first, first)
  last = if end.is_blank() { sheet_count } else { parse_sheet(end, sheet_count) }
  if last < first { fail Invalid.malformed }
  (first, last)
}

fn parse_sheet(text: Str, sheet_count: Size) -> Int {
  number = text.trim().to_u64() else fail Invalid.malformed
  if not (1 <= number <= sheet_count) { fail Invalid.out_of_range }
  Int(number)
}

// Returns the sheets whose mark is `wanted`, where sheet 1 has the first mark.
pub fn positions_of(wanted: Bool, marks: [Bool]) -> List<Int> {
  claim every sheet in result { 1 <= sheet <= marks.size and marks[sheet - 1] == wanted }
  claim every index, mark in marks {
    if mark == wanted { result.has(index + 1) }
  }

  claim every at in 1..result.size { result[at - 1] < result[at] }

  var sheets = List<Int>()
  for index, mark in marks {
    if mark == wanted { sheets.push(index + 1) }
  }

  sheets
}

// Writes rising sheets as briefly as `parse` can read them back, but with no open range.
pub fn text(sheets: [Int]) -> Text {
  // Operators copy this into their reports, so it has to name the same sheets.
  claim every sheet_count: Size {
    if are_rising(sheets, sheet_count) {
      is_list(result, sheet_count) and are_sheets_of(sheets, result, sheet_count)
    }
  }

  var parts = List<Text>(), start = 0
  spec var runs: [(Int, Int)] = []
  for at, sheet in sheets {
    // Each part spells one run, and the runs have just the sheets before `start`.
    invariant parts.size == runs.size
      and (every index, run in runs { parts[index] == range_text(run.0, run.1) })
      and 0 <= start <= at
      and are_runs_of(runs, sheets[..start])

    if sheets.get(at + 1) == sheet + 1 { continue }
    parts.push(if at == start { "{sheet}" } else { "{sheets[start]}-{sheet}" })
    proof one_more_run(runs, sheets, start, at)
    spec runs = runs + [(sheets[start], sheet)]
    start = at + 1
  }

  written = parts.join(",")
  prove every sheet_count: Size {
    if are_rising(sheets, sheet_count) {
      is_list(written, sheet_count) and are_sheets_of(sheets, written, sheet_count)
    }
  } by {
    runs_read_back(written, parts, runs, sheets, sheet_count)
  }

  written
}

// A blank text is a list too, with no sheets.
pub spec fn is_list(text: Str, sheet_count: Int) -> Bool {
  is_blank(text) or every part in text.parts(',') { is_range(part, sheet_count) }
}

// These are all of the sheets that the text names and no others, in order and once each.
pub spec fn are_sheets_of(sheets: [Int], text: Str, sheet_count: Int) -> Bool {
  are_rising(sheets, sheet_count)
    and every sheet in 1..=sheet_count { sheets.has(sheet) == names(text, sheet, sheet_count) }
}

pub spec fn are_rising(sheets: [Int], sheet_count: Int) -> Bool {
  (every sheet in sheets { 1 <= sheet <= sheet_count })
    and every at in 1..sheets.size { sheets[at - 1] < sheets[at] }
}

pub spec fn names(text: Str, sheet: Int, sheet_count: Int) -> Bool {
  not is_blank(text) and any part in text.parts(',') { range_has(part, sheet, sheet_count) }
}

spec fn is_range(part: [u8], sheet_count: Int) -> Bool {
  1 <= first_of(part) <= last_of(part, sheet_count) <= sheet_count
}

spec fn range_has(part: [u8], sheet: Int, sheet_count: Int) -> Bool {
  first_of(part) <= sheet <= last_of(part, sheet_count)
}

spec fn first_of(part: [u8]) -> Int { number_in(part.cut('-').0) }

spec fn last_of(part: [u8], sheet_count: Int) -> Int {
  end = part.cut('-').1 else return first_of(part)
  if is_blank(end) { sheet_count } else { number_in(end) }
}

// Anything but digits counts as 0, which is no sheet.
spec fn number_in(text: [u8]) -> Int {
  digits = text.trim()
  if every byte in digits { '0' <= byte <= '9' } { value_of_digits(digits, 10) } else { 0 }
}

pub spec fn is_blank(text: [u8]) -> Bool {
  every char in utf8_chars(text) { is_blank_char(char) }
}
