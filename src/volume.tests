test "a sheet is needed until it's embossed, and again if it's spoiled" {
  var volume = Volume(Span { first: 4, last: 11 }, :double, title_sheets: 0)
  expect volume.needed() == [1, 2, 3, 4, 5]

  volume.report([1, 2, 3], spoiled: [2])
  expect volume.needed() == [2, 4, 5]

  volume.report([2, 4, 5], spoiled: [])
  expect volume.needed().is_empty()

  volume.report([], spoiled: [1])
  expect volume.needed() == [1]
}
