// Shows a file with a slash for each form feed, and a dash for a blank side.
fn embossed(first: PageNumber, last: PageNumber, sides: Sides, sheets: List<Int>? = none) -> Text {
  span = Span { first, last }
  pages = List.filled_by(span.page_count(), index => concat(["{first + index}"]))
  file = file_for(span, pages, sides, sheets else span.all_sheets(sides))
  file.utf8_lossy().replace("\u{c}", "/").replace("\r\n", "-")
}

expect embossed(2, 4, :single) == "2/3/4/"
expect embossed(1, 4, :double) == "1/2/3/4/"
expect embossed(1, 3, :double) == "1/2/3/-/"
expect embossed(4, 7, :double) == "-/4/5/6/7/-/"
expect embossed(4, 4, :double) == "-/4/"

test "picked sheets keep their fronts and backs" {
  expect embossed(4, 9, :double, [1, 3, 4]) == "-/4/7/8/9/-/"
  expect embossed(4, 9, :double, [2]) == "5/6/"
  expect embossed(4, 9, :single, [2, 6]) == "5/9/"
}
