expect parse("3,7-9", 10) == [3, 7, 8, 9]
expect parse("8-", 10) == [8, 9, 10]
expect parse(" 9 , 2 - 3,3,9-9", 10) == [2, 3, 9]
expect parse("", 10).is_empty()
expect text([1, 2, 3, 5, 7, 8]) == "1-3,5,7-8"

test "a list that can't be meant is refused" {
  expect parse(
    each("-3", "3,", ",", "5-4", "1-2-3", "two", "+2", "1.5", "1 2"),
    10,
  ) fails Invalid.malformed
  expect parse(
    each("0", "11", "9-11", "11-", "18446744073709551615"),
    10,
  ) fails Invalid.out_of_range
}

test "any list reads back as it was written" (marks: List<Bool>) {
  sheets = positions_of(true, marks)
  expect parse(text(sheets), marks.size) == sheets
}

test "any text is read or refused" (written: Text) {
  sheets = parse(written, 20) catch _ { return }
  expect parse(text(sheets), 20) == sheets
}
