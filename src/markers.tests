fn sent(page: Str, print_pages: (Text, Text)? = ("XII", "#C")) -> Text {
  fill(page, Values { volume: 2, volumes: 10, print_pages }).utf8_lossy()
}

test "each marker is replaced wherever it comes, and nothing else changes" {
  expect sent(`V {volume} OF {volumes}`) == "V #B OF #AJ"
  expect sent(`{to}{from}-{to} {volume}{volume} `) == "#CXII-#C #B#B "
  expect sent(" from\r\n\n\{from}\nvolume \{to}\r") == " from\r\n\nXII\nvolume #C\r"
  expect sent("").is_empty()
}

test "a label that looks like a marker is sent as it is" {
  expect sent(`{from} {to}`, (`{to}`, `{volume}`)) == `{to} {volume}`
}

test "without print pages, a line with either marker keeps only its line end" {
  expect sent("V \{volume}\r\nP \{from}\r\n\{to} \{volumes}\nA\r\n", none) == "V #B\r\n\r\n\nA\r\n"
  expect sent("A\n\{from}\r", none) == "A\n\r" and sent(`P {to}`, none).is_empty()
}

test number {
  "1234567890" => "#ABCDEFGHIJ"
  "07"         => "#JG"
  "12a"        => none
  "-1"         => none
  ""           => none
}

test "a brace has to be part of a marker" {
  expect not has_stray_brace(`{volume}{volumes} {from}{to} from`)
  for page in [
    `{`,
    `}`,
    `{}`,
    `{Volume}`,
    `{ to}`,
    `{to`,
    `to}`,
    `{{to}}`,
    `{to}}`,
    `{fr{to}om}`,
    "\{to\n}",
  ] {
    expect has_stray_brace(page)
  }
}
