// Divides a book into volumes.
part proofs/division

import ./paper { PageNumber, SheetLimit, Sides }
import ./sheets { Span, sheets_in }

// Returns the fewest volumes that can be bound, each within a quarter of the average thickness. Of
// those divisions, it takes one that cuts the fewest chapters, and then the most even.
pub fn divide(
  page_count: PageNumber,
  chapter_starts: [PageNumber],
  sides: Sides,
  max_sheets: SheetLimit,
) -> List<Span> {
  require every start in chapter_starts { start <= page_count }
  claim covers(result, page_count)
  claim every volume in result { sheets_in(volume.first, volume.last, sides) <= max_sheets }
  claim every volume in result {
    is_balanced(
      sheets_in(volume.first, volume.last, sides),
      sheets_in(1, page_count, sides),
      max_sheets,
    )
  }

  // Every book is divided, into no more volumes than its sheets would fill.
  claim never panics
  claim terminates
  claim result.size == sheets_in(1, page_count, sides).ceil_div(max_sheets)

  // The division is an allowed one, and no other is better.
  spec task = Task { page_count, chapter_starts, sides, max_sheets }
  claim task.allows(result)
  claim every other: List<Span> {
    if task.allows(other) { task.score(result).is_as_good_as(task.score(other)) }
  }

  thickness = allowed_thickness(Span { first: 1, last: page_count }.sheet_count(sides), max_sheets)
  plans = best_plans(page_count, chapter_starts, sides, thickness)
  spec search = Search { page_count, chapter_starts, sides, thickness }
  proof whole_book_has_plan(task, search, plans)

  var volumes = List<Span>(), first = 1
  while first <= page_count {
    decreases page_count + 1 - first
    invariant if volumes.is_empty() { first == 1 } else { covers(volumes, first - 1) }
    invariant every volume in volumes { search.allows(volume.first, volume.last) }
    invariant search.rest(plans, first) is some(rest)
      and search.rest(plans, 1) == task.score(volumes).plus(rest)

    plan = plans[first] else panic("an even division is always allowed")
    volumes.push(Span { first, last: plan.last })
    first = plan.last + 1
  }

  proof sheets_need_volumes(task, volumes)
  prove every other: List<Span> {
    if task.allows(other) { task.score(volumes).is_as_good_as(task.score(other)) }
  } by {
    plans_are_best(task, search, plans, other, 0)
  }

  volumes
}

// The range of sheets that a volume may have.
data Thickness { least: Int, most: SheetLimit }

// The range is rounded outward, so that it has the sizes of an even division.
fn allowed_thickness(total: PageNumber, max_sheets: SheetLimit) -> Thickness {
  claim result.is_for(total, max_sheets)

  volumes = total.ceil_div(max_sheets)
  Thickness {
    least: 3 * total / (4 * volumes),
    most: min((5 * total).ceil_div(4 * volumes), max_sheets),
  }
}

// Costs are compared a field at a time. The sum of the squares of the volumes' sheets is least when
// they're most even.
data Cost { volumes: Int = 0, cut_chapters: Int = 0, squares: Int = 0 }
Cost is Ordered

// The best way to bind the rest of a book. `last` is where the next volume ends.
data Plan { last: PageNumber, cost: Cost }

// Returns a plan for each page at which a volume may start, under its number. It works backward, so
// that each plan is one volume and a plan that's already known.
fn best_plans(
  page_count: PageNumber,
  chapter_starts: [PageNumber],
  sides: Sides,
  thickness: Thickness,
) -> List<Plan?> {
  require every start in chapter_starts { start <= page_count }
  spec search = Search { page_count, chapter_starts, sides, thickness }
  claim search.is_solved(result, 1)

  var starts_chapter = List.filled(page_count + 1, false)
  for start in chapter_starts { starts_chapter[start] = true }
  prove every page, is_start in starts_chapter { is_start == search.chapter_starts.has(page) }

  var plans = List<Plan?>.filled(page_count + 1, none)
  for first in reverse 1..page_count + 1 {
    invariant search.is_solved(plans, first)
    invariant every earlier in 0..first { plans[earlier] is none }

    // Starting on a back takes an extra sheet, which only a chapter is worth.
    if sides is :double and first % 2 == 0 and not starts_chapter[first] { continue }

    var best: Plan? = none
    for last in first..page_count + 1 {
      invariant search.is_best(best, plans, first, last)

      sheets = Span { first, last }.sheet_count(sides)
      if sheets > thickness.most { break }
      if sheets < thickness.least { continue }

      is_final = last == page_count
      rest = if is_final { Cost {} } else { plans[last + 1]?.cost else continue }
      cost = Cost {
        volumes: rest.volumes + 1,
        cut_chapters: rest.cut_chapters + if is_final or starts_chapter[last + 1] { 0 } else { 1 },
        squares: rest.squares + sheets * sheets,
      }

      // A tie goes to the later end, so that the thicker volumes come first.
      if best is some(known) and known.cost < cost { continue }
      best = Plan { last, cost }
    }

    plans[first] = best
  }

  plans
}

// The volumes have each page from 1 through `page_count` once, in order.
pub spec fn covers(volumes: [Span], page_count: Int) -> Bool {
  volumes.size >= 1
    and volumes[0].first == 1
    and volumes[volumes.size - 1].last == page_count
    and every at in 1..volumes.size { volumes[at].first == volumes[at - 1].last + 1 }
}

// The sheets are within a quarter of the average for the fewest volumes, to the nearest sheet
// outward.
pub spec fn is_balanced(sheets: Int, total: Int, max_sheets: SheetLimit) -> Bool {
  volumes = total.ceil_div(max_sheets)
  4 * volumes * (sheets + 1) > 3 * total and 4 * volumes * (sheets - 1) < 5 * total
}

// A book to divide, and the branch's limits.
spec data Task { page_count: Int, chapter_starts: List<Int>, sides: Sides, max_sheets: SheetLimit }

spec fn Task.allows(self, volumes: [Span]) -> Bool {
  covers(volumes, @page_count) and every volume in volumes {
    sheets = sheets_in(volume.first, volume.last, @sides)
    sheets <= @max_sheets
      and is_balanced(sheets, sheets_in(1, @page_count, @sides), @max_sheets)
      and (@sides is :single or volume.first % 2 == 1 or @chapter_starts.has(volume.first))
  }
}

spec data Score { volumes: Int, cuts: Int, squares: Int }

// `cuts` counts the volumes that end inside a chapter.
spec fn Task.score(self, volumes: [Span]) -> Score {
  Score {
    volumes: volumes.size,
    cuts: volumes.count(
      volume => volume.last != @page_count and not @chapter_starts.has(volume.last + 1)
    ),
    squares: volumes.sum(volume => squared(sheets_in(volume.first, volume.last, @sides))),
  }
}

spec fn Score.is_as_good_as(self, other: Score) -> Bool {
  if @volumes != other.volumes { return @volumes < other.volumes }
  if @cuts != other.cuts { return @cuts < other.cuts }
  @squares <= other.squares
}

spec fn squared(n: Int) -> Int { n * n }
