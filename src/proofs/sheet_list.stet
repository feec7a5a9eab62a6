// Why a list that `text` writes is read back as the same sheets.
part of sheet_list

spec fn range_text(first: Int, last: Int) -> [u8] {
  if first == last {
    signed_decimal(first)
  } else {
    signed_decimal(first) + "-" + signed_decimal(last)
  }
}

// Each run is a first and a last sheet, and together they have just these sheets.
spec fn are_runs_of(runs: [(Int, Int)], sheets: [Int]) -> Bool {
  (every run in runs {
    run.0 <= run.1 and every sheet in run.0..=run.1 { sheets.has(sheet) }
  })
    and every sheet in sheets {
      any run in runs { run.0 <= sheet <= run.1 }
    }
}

proof fn one_more_run(runs: [(Int, Int)], sheets: [Int], start: Int, end: Int) {
  require 0 <= start <= end < sheets.size and are_runs_of(runs, sheets[..start])
  require every index in start..=end { sheets[index] == sheets[start] + index - start }
  claim are_runs_of(runs + [(sheets[start], sheets[end])], sheets[..end + 1])

  prove every sheet in sheets[start]..=sheets[end] { sheets[..end + 1].has(sheet) } by {
    prove sheets[..end + 1][start + sheet - sheets[start]] == sheet
  }
}

proof fn number_is_read(number: Int) {
  require number >= 1

  spec digits = signed_decimal(number)
  claim digits.size >= 1 and every byte in digits { '0' <= byte <= '9' }
  claim number_in(digits) == number and not is_blank(digits)
}

proof fn range_is_read(first: Int, last: Int, sheet_count: Int) {
  require 1 <= first <= last

  spec part = range_text(first, last)
  claim first_of(part) == first and last_of(part, sheet_count) == last
  claim not part.has(',') and part.size >= 1 and '0' <= part[0] <= '9'

  number_is_read(last)
}

proof fn runs_read_back(
  written: Str,
  parts: [[u8]],
  runs: [(Int, Int)],
  sheets: [Int],
  sheet_count: Int,
) {
  require written == parts.join(",") and parts.size == runs.size
  require every index, run in runs { parts[index] == range_text(run.0, run.1) }
  require are_runs_of(runs, sheets) and are_rising(sheets, sheet_count)
  claim is_list(written, sheet_count) and are_sheets_of(sheets, written, sheet_count)

  prove every index, run in runs {
    1 <= run.0 <= run.1 <= sheet_count
      and first_of(parts[index]) == run.0
      and last_of(parts[index], sheet_count) == run.1
      and not parts[index].has(',')
      and parts[index].size >= 1
      and '0' <= parts[index][0] <= '9'
  } by {
    range_is_read(run.0, run.1, sheet_count)
  }

  if parts.size >= 1 {
    prove utf8_chars(written)[0] == written[0]
    prove not is_blank(written)  // It begins with a digit.
  }
}
