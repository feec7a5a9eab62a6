// Why `divide` always finds a division, and the best one.
part of division

spec fn Thickness.is_for(self, total: Int, max_sheets: SheetLimit) -> Bool {
  volumes = total.ceil_div(max_sheets)
  0 <= @least
    and @most <= max_sheets
    and volumes * max(@least, 1) <= total <= volumes * @most
    and every sheets in 1..=max_sheets {
      (@least <= sheets <= @most) == is_balanced(sheets, total, max_sheets)
    }
}

spec fn Score.plus(self, other: Score) -> Score {
  Score {
    volumes: @volumes + other.volumes,
    cuts: @cuts + other.cuts,
    squares: @squares + other.squares,
  }
}

spec fn Cost.score(self) -> Score {
  Score { volumes: @volumes, cuts: @cut_chapters, squares: @squares }
}

// What `best_plans` is given.
spec data Search { page_count: Int, chapter_starts: List<Int>, sides: Sides, thickness: Thickness }

spec fn Search.is_for(self, task: Task) -> Bool {
  @page_count == task.page_count
    and @chapter_starts == task.chapter_starts
    and @sides == task.sides
    and @page_count >= 1
    and @thickness.is_for(sheets_in(1, @page_count, @sides), task.max_sheets)
}

spec fn Search.allows(self, first: Int, last: Int) -> Bool {
  first <= last <= @page_count
    and @thickness.least <= sheets_in(first, last, @sides) <= @thickness.most
    and (@sides is :single or first % 2 == 1 or @chapter_starts.has(first))
}

// The score of the plan for the pages from `first` on.
spec fn Search.rest(self, plans: [Plan?], first: Int) -> Score? {
  if first == @page_count + 1 { return Score { volumes: 0, cuts: 0, squares: 0 } }
  if 0 <= first < plans.size and plans[first] is some(plan) { plan.cost.score() } else { none }
}

// The score of binding these pages as one volume, and then following the plan for the rest.
spec fn Search.offer(self, plans: [Plan?], first: Int, last: Int) -> Score? {
  if not @allows(first, last) { return none }
  rest = try @rest(plans, last + 1)
  Score {
    volumes: rest.volumes + 1,
    cuts: rest.cuts + if last != @page_count and not @chapter_starts.has(last + 1) { 1 } else { 0 },
    squares: rest.squares + squared(sheets_in(first, last, @sides)),
  }
}

// The plan is the best offer of those whose first volume ends before `end`.
spec fn Search.is_best(self, best: Plan?, plans: [Plan?], first: Int, end: Int) -> Bool {
  (if best is some(plan) {
    @offer(plans, first, plan.last) == plan.cost.score()
      and plan.cost.is_within(@page_count + 1 - first)
  })
    and every last in first..end {
      if @offer(plans, first, last) is some(offer) {
        best is some(plan) and plan.cost.score().is_as_good_as(offer)
      }
    }
}

// These bounds are what keeps a cost from overflowing.
spec fn Cost.is_within(self, pages: Int) -> Bool {
  0 <= @volumes <= pages and 0 <= @cut_chapters <= pages and 0 <= @squares <= 1_000_000 * pages
}

spec fn Search.is_solved(self, plans: [Plan?], from: Int) -> Bool {
  plans.size == @page_count + 1
    and from >= 1
    and every first in from..plans.size { @is_best(plans[first], plans, first, @page_count + 1) }
}

// Pages that start on a fresh sheet can be bound in `count` volumes, if their sheets are within
// that many times the range.
proof fn even_division(search: Search, plans: [Plan?], first: Int, count: Int) {
  spec least = max(search.thickness.least, 1)
  spec most = search.thickness.most
  spec left = sheets_in(first, search.page_count, search.sides)

  require search.is_solved(plans, 1) and 1 <= first <= search.page_count
  require search.sides is :single or first % 2 == 1
  require count >= 1 and count * least <= left <= count * most
  decreases count

  claim search.rest(plans, first) is some(score) and score.volumes <= count

  prove search.is_best(plans[first], plans, first, search.page_count + 1)
  if count > 1 {
    sheets = min(most, left - (count - 1) * least)
    next = first + if search.sides is :single { sheets } else { 2 * sheets }
    even_division(search, plans, next, count - 1)
  }
}

proof fn whole_book_has_plan(task: Task, search: Search, plans: [Plan?]) {
  spec fewest = sheets_in(1, task.page_count, task.sides).ceil_div(task.max_sheets)

  require search.is_for(task) and search.is_solved(plans, 1)

  claim search.rest(plans, 1) is some(score) and score.volumes <= fewest

  even_division(search, plans, 1, fewest)
}

// However a book is divided, its volumes have to hold all of its sheets.
proof fn sheets_need_volumes(task: Task, volumes: [Span]) {
  require task.allows(volumes)
  claim volumes.size >= sheets_in(1, task.page_count, task.sides).ceil_div(task.max_sheets)

  prove every at in 0..volumes.size {
    sheets_in(1, volumes[at].last, task.sides) <= (at + 1) * task.max_sheets
  }
}

proof fn plans_are_best(task: Task, search: Search, plans: [Plan?], other: [Span], from: Int) {
  require search.is_for(task) and search.is_solved(plans, 1) and task.allows(other)
  require 0 <= from < other.size
  decreases other.size - from
  claim other[from].last <= task.page_count
  claim search.rest(plans, other[from].first) is some(score)
    and score.is_as_good_as(task.score(other[from..]))

  volume = other[from]
  if from + 1 < other.size { plans_are_best(task, search, plans, other, from + 1) }
  prove search.allows(volume.first, volume.last)
  prove search.is_best(plans[volume.first], plans, volume.first, search.page_count + 1)
  prove search.offer(plans, volume.first, volume.last) is some(offer)
    and offer.is_as_good_as(task.score(other[from..]))
}
