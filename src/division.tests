fn starts(
  page_count: PageNumber,
  chapter_starts: [Int],
  sides: Sides,
  max_sheets: SheetLimit,
) -> List<Int> {
  divide(page_count, chapter_starts.map(start => PageNumber(start)), sides, max_sheets)
    .map(volume => volume.first)
}

test "a book that fits is one volume, whatever its chapters" {
  expect starts(100, [1, 51], :double, 50) == [1] and starts(1, [], :double, 1) == [1]
}

test "a sheet too many makes two even volumes, and not a full one and a scrap" {
  expect starts(101, [], :single, 100) == [1, 52]
  expect starts(101, [], :double, 50) == [1, 53]
}

test "a volume ends with a chapter if that leaves it within a quarter of the average" {
  expect starts(120, [1, 76], :single, 100) == [1, 76]
  expect starts(120, [1, 77], :single, 100) == [1, 61]
  expect starts(120, [1, 50, 65, 76], :single, 100) == [1, 65]
}

test "a chapter never takes a volume over the limit" {
  expect starts(120, [1, 71], :single, 70) == [1, 71]
  expect starts(120, [1, 72], :single, 70) == [1, 61]
}

test "a chapter on a back may start a volume, if there's room for the extra sheet" {
  expect starts(40, [1, 20], :double, 11) == [1, 20]
  expect starts(40, [1, 20], :double, 10) == [1, 21]
}

test "the largest book is divided at any limit" {
  (sides, max_sheets) = (each(Sides.all), each(1, 2, 7, 99, 999, 1_000))
  chapters = List.filled_by(270, index => 1 + 37 * index)
  expect starts(10_000, chapters, sides, max_sheets).size
    == 10_000.ceil_div(sides.per_sheet * max_sheets)
}

// The model below is written from the rule's words, and shares no code with `divide`.

// Returns each volume's sheets, by counting the sheets of the book that it has a page of.
fn model_sheets(firsts: [Int], page_count: Int, per_sheet: Int) -> List<Int> {
  List.filled_by(firsts.size, index => {
    var touched = Set<Int>()
    for page in firsts[index]..(firsts.get(index + 1) else page_count + 1) {
      touched.add((page - 1) / per_sheet)
    }

    touched.size
  })
}

// Returns none if the division isn't allowed, and otherwise a score for which less is better.
fn model_score(
  firsts: [Int],
  page_count: Int,
  chapters: [Int],
  per_sheet: Int,
  max_sheets: Int,
) -> (Int, Int)? {
  total = model_sheets([1], page_count, per_sheet)[0]
  is_fewest = (firsts.size - 1) * max_sheets < total
  if not is_fewest { return none }

  average = F64(total) / F64(firsts.size)
  sizes = model_sheets(firsts, page_count, per_sheet)
  (least, most) = ((average * 0.75 + 1e-9).floor(), (average * 1.25 - 1e-9).ceil())
  if sizes.any(size => size > max_sheets or not (least <= F64(size) <= most)) { return none }

  inside_chapters = firsts[1..].filter(first => not chapters.has(first))
  if inside_chapters.any(first => (first - 1) % per_sheet != 0) { return none }
  (inside_chapters.size, sizes.sum(size => size * size))
}

type FewPages = Int where 1 <= it <= 13
type FewSheets = Int where 1 <= it <= 8

test "no other division is better" (
  page_count: FewPages,
  marks: List<FewPages>,
  sides: Sides,
  max_sheets: FewSheets,
) {
  chapters = marks.filter(page => page <= page_count).map(page => Int(page))
  var scores = List<(Int, Int)>()
  for cuts in 0..1 << (page_count - 1) {
    var firsts: List<Int> = [1]
    for page in 2..=page_count {
      if ((cuts >> (page - 2)) & 1) == 1 { firsts.push(page) }
    }

    if model_score(firsts, page_count, chapters, sides.per_sheet, max_sheets) is some(score) {
      scores.push(score)
    }
  }

  chosen = starts(page_count, chapters, sides, max_sheets)
  expect not scores.is_empty()
  expect model_score(chosen, page_count, chapters, sides.per_sheet, max_sheets) == scores.min()
}

type ManyPages = Int where 1 <= it <= 600
type ManySheets = Int where 1 <= it <= 120

test "a longer book gets an allowed division too" (
  page_count: ManyPages,
  marks: List<ManyPages>,
  sides: Sides,
  max_sheets: ManySheets,
) {
  chapters = marks.filter(page => page <= page_count).map(page => Int(page))
  chosen = starts(page_count, chapters, sides, max_sheets)
  expect model_score(chosen, page_count, chapters, sides.per_sheet, max_sheets) is not none
}
