// The routes never break these rules, so only these tests would notice if one were weakened.
import ./paper { Format, Sides }
import ./title_pages { Draft, Template }

const format = Format { cells_per_line: 40, lines_per_page: 25 }
const limits = Limits { cells_per_line: 40, lines_per_page: 25, sides: :double, max_sheets: 2 }

fn add_sample(edit state: State, id: Str) {
  manuscript = Manuscript("A\u{c}B\u{c}", format, Contents { chapters: [], print_pages: [] })
  _ = state.add_book(id, "Miramar", manuscript, "", Moment.epoch())
}

fn sample_job(state: State, book_id: Str, branch: Str, sides: Sides = :double) -> Job {
  book = state.books.get("a") else panic("every test has this book")
  Job(book_id, book, [], branch, Limits { ..limits, sides }, 0, Moment.epoch())
}

fn sample_title(state: State, braille: Str) -> TitlePages {
  draft = Draft { braille }
  book = state.books.get("a") else panic("every test has this book")
  TitlePages { draft, template: Template(draft, book, []) }
}

fn add_titled_job(edit state: State, id: Str, braille: Str, title_sheets: Int) {
  book = state.books.get("t") else panic("every test has this book")
  state.jobs.put(id, Job("t", book, [], "maadi", limits, title_sheets, Moment.epoch()))
  state.job_title_pages.put(id, sample_title(state, braille).template)
}

// It has book "a" and job "j", and book "t" and its job "u", which have title pages.
fn sample_library() -> State {
  var state = State {}
  add_sample(edit state, "a")
  state.branches.put("maadi", limits)
  state.jobs.put("j", sample_job(state, "a", "maadi"))
  add_sample(edit state, "t")
  state.title_pages.put("t", sample_title(state, "T"))
  add_titled_job(edit state, "u", "T", title_sheets: 1)
  state
}

// Returns the rule that this edit of the sample library would break.
fn broken_rule(role: Int, make_edit: fn(edit State)) -> Text? {
  broken_rule_from(sample_library(), role, make_edit)
}

fn broken_rule_from(before: State, role: Int, make_edit: fn(edit State)) -> Text? {
  var after = copy before, tx = saved_state.fake_tx("ann", Moment.epoch(), role: role)
  make_edit(edit after)
  saved_state.run_rules(before, after, edit tx)
  tx.broken_rule.map(rule => "{rule}")
}

test "only a librarian changes a branch" {
  expect broken_rule(access.librarian, state => state.branches.put("giza", limits)) is none
  expect broken_rule(access.transcriber, state => state.branches.put("giza", limits))
    == "only a librarian changes a branch"
}

test "an operator can't add or remove a book" {
  expect broken_rule(access.transcriber, state => add_sample(edit state, "b")) is none
  expect broken_rule(access.operator, state => add_sample(edit state, "b"))
    == "an operator can't add or remove a book"
}

test "only its uploader or a librarian removes a book" {
  role = each(access.transcriber, access.librarian)
  broken = broken_rule(role, state => {
    state.jobs.remove("j")
    state.remove_book("a")
  })

  expect broken
    == if role == access.librarian {
      none
    } else {
      "only its uploader or a librarian removes a book"
    }
}

test "only a book's uploader or a librarian changes its title pages" {
  (role, removes) = (each(access.transcriber, access.librarian), each(false, true))
  broken = broken_rule(role, state => {
    if removes {
      state.title_pages.remove("t")
    } else {
      state.title_pages.put("t", sample_title(state, "U"))
    }
  })

  rule = "only a book's uploader or a librarian changes its title pages"
  expect broken == if role == access.librarian { none } else { rule }
}

test "a book's title pages are removed with it" {
  broken = broken_rule(access.librarian, state => {
    left = sample_title(state, "T")
    state.remove_job("u")
    state.remove_book("t")
    state.title_pages.put("t", left)
  })

  expect broken == "a book's title pages are removed with it"
}

test "a stored book never changes" {
  part = each(0..4)
  broken = broken_rule(access.librarian, state => match part {
    0 => state.pages.put(("a", 1), ['C'])
    1 => state.pages.remove(("a", 2))
    2 => state.contents.remove("a")
    else => {
      _ = state.books.update("a", book => { book.format.cells_per_line = 1 })
    }
  })

  expect broken == "a stored book never changes"
}

test "a book is added and removed whole" {
  rule = "a book is added and removed whole"
  expect broken_rule(access.librarian, state => state.books.remove("a")) == rule

  incomplete = broken_rule(access.librarian, state => {
    add_sample(edit state, "b")
    state.pages.remove(("b", 2))
  })

  expect incomplete == rule
}

test "a job keeps its volumes" {
  expect broken_rule(access.operator, state => state.jobs.remove("j")) is none
  expect broken_rule(access.operator, state => {
    _ = state.jobs.update("j", job => job.report(1, [1], []))
  }) is none

  expect broken_rule(
    access.operator,
    state => state.jobs.put("j", sample_job(state, "a", "maadi", :single)),
  ) == "a job keeps its volumes"
}

test "a job keeps its title pages" {
  part = each(0..3)
  broken = broken_rule(access.librarian, state => match part {
    0 => state.job_title_pages.remove("u")
    1 => state.job_title_pages.put("u", sample_title(state, "U").template)
    else => state.job_title_pages.put("j", sample_title(state, "T").template)
  })

  expect broken == "a job keeps its title pages"
}

test "a job comes and goes with a copy of its book's title pages" {
  expect broken_rule(access.operator, state => add_titled_job(edit state, "k", "T", 1)) is none
  expect broken_rule(access.operator, state => state.remove_job("u")) is none

  part = each(0..4)
  broken = broken_rule(access.operator, state => match part {
    0 => add_titled_job(edit state, "k", "U", 1)
    1 => add_titled_job(edit state, "k", "T", 0)
    2 => state.jobs.put("k", sample_job(state, "t", "maadi"))
    else => state.jobs.remove("u")
  })

  expect broken == "a job comes and goes with a copy of its book's title pages"
}

test "only a librarian removes an embossed job" {
  role = each(access.operator, access.transcriber, access.librarian)
  var before = sample_library(), job = sample_job(before, "a", "maadi", :single)
  job.report(1, [2], [])
  before.jobs.put("j", job)

  expect broken_rule_from(before, role, state => state.jobs.remove("j"))
    == if role == access.librarian { none } else { "only a librarian removes an embossed job" }
}

test "a job can be moved to another branch, but not to another book" {
  (book_id, branch) = (each("a", "b"), each("giza", "maadi"))
  broken = broken_rule(access.librarian, state => {
    add_sample(edit state, "b")
    state.branches.put("giza", limits)
    state.jobs.put("j", sample_job(state, book_id, branch))
  })

  expect broken == if book_id == "a" { none } else { "a job keeps its volumes" }
}

test "a job moves with just the work that was reported" {
  (was_good, is_good) = (each(false, true), each(false, true))
  var before = sample_library(), job = sample_job(before, "a", "maadi")
  before.branches.put("giza", limits)
  if was_good { job.report(1, [1], []) }
  before.jobs.put("j", job)

  job.move_to("giza")
  if is_good { job.report(1, [1], []) } else { job.report(1, [], [1]) }
  expect broken_rule_from(before, access.operator, state => state.jobs.put("j", job))
    == if is_good == was_good { none } else { "a job moves with just the work that was reported" }
}

test "a job's book and branch are kept" {
  part = each(0..5)
  broken = broken_rule(access.librarian, state => match part {
    0 => state.jobs.put("k", sample_job(state, "b", "maadi"))
    1 => state.jobs.put("k", sample_job(state, "a", "giza"))
    2 => state.branches.remove("maadi")
    3 => state.jobs.put("j", sample_job(state, "a", "giza"))
    else => state.remove_book("a")
  })

  expect broken == "a job's book and branch are kept"
}

test "a job's volumes end where its book does" {
  page_count = each(1, 2, 3)
  broken = broken_rule(access.operator, state => {
    book = state.books.get("a") else panic("every test has this book")
    state.jobs.put(
      "k",
      Job("a", Book { ..book, page_count }, [], "maadi", limits, 0, Moment.epoch()),
    )
  })

  expect broken == if page_count == 2 { none } else { "a job's volumes end where its book does" }
}

test "a new job's volumes suit its branch" {
  (sides, max_sheets) = (each(Sides.all), each(1, 2))
  broken = broken_rule(access.librarian, state => {
    state.branches.put("giza", Limits { ..limits, sides, max_sheets })
    state.jobs.put("k", sample_job(state, "a", "giza", :single))
  })

  is_suited = sides is :single and max_sheets == 2
  expect broken == if is_suited { none } else { "a new or moved job's volumes suit its branch" }
}

// Job "u" has a title sheet, and one sheet of its book.
test "a moved job's volumes suit its branch" {
  (sides, max_sheets) = (each(Sides.all), each(1, 2))
  broken = broken_rule(access.librarian, state => {
    state.branches.put("giza", Limits { ..limits, sides, max_sheets })
    _ = state.jobs.update("u", job => job.move_to("giza"))
  })

  is_suited = sides is :double and max_sheets == 2
  expect broken == if is_suited { none } else { "a new or moved job's volumes suit its branch" }
}
