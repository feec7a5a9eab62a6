// The rules that every change to the stored data has to pass, with a function for each. All are
// checked as the server runs, and those with a `proved require` are proved for every route too.
//
// The proofs need each rule to have that line itself. The prover only hands it on to the routes
// through functions that have one, so it can't go in a shared helper. And it never runs, so the
// check has to be on the line before.
part of state

pub State is saved_state.Stored {
  keeps_members = true

  fn rules(before: State, after: State, edit tx: Tx) {
    // A new table has to be listed here, as a reminder to give it rules.
    State {
      branches: _,
      books: _,
      contents: _,
      pages: _,
      title_pages: _,
      jobs: _,
      job_title_pages: _,
    } = after

    // Who may make a change.
    only_a_librarian_changes_a_branch(before, after, edit tx)
    no_operator_adds_or_removes_a_book(before, after, edit tx)
    only_its_uploader_removes_a_book(before, after, edit tx)
    only_its_uploader_changes_title_pages(before, after, edit tx)
    only_a_librarian_removes_an_embossed_job(before, after, edit tx)

    // Books.
    a_book_never_changes(before, after, edit tx)
    a_book_comes_and_goes_whole(before, after, edit tx)
    title_pages_go_with_their_book(before, after, edit tx)

    // Jobs.
    a_job_keeps_its_volumes(before, after, edit tx)
    a_job_moves_with_its_work(before, after, edit tx)
    a_job_keeps_its_title_pages(before, after, edit tx)
    a_job_comes_and_goes_with_its_title_pages(before, after, edit tx)
    a_job_has_its_book_and_branch(before, after, edit tx)
    a_job_ends_with_its_book(before, after, edit tx)
    a_job_suits_its_new_branch(before, after, edit tx)

    // These two never run, and are only proved.
    if not tx.skips_proof {
      proved require if before.is_valid() { after.is_valid() }
      proved require if before.is_valid() { after.keeps_sheets_of(before) }
    }
  }
}

// This and the next aren't proved, since a proof can't see that a route has checked the caller's
// role.
fn only_a_librarian_changes_a_branch(before: State, after: State, edit tx: Tx) {
  holds = after.branches.all_changes(before.branches, (_, _, _) => tx.role >= access.librarian)
  tx.guard_rule("only a librarian changes a branch", holds)
}

fn no_operator_adds_or_removes_a_book(before: State, after: State, edit tx: Tx) {
  holds = after.books.all_changes(before.books, (_, _, _) => tx.role >= access.transcriber)
  tx.guard_rule("an operator can't add or remove a book", holds)
}

fn only_its_uploader_removes_a_book(before: State, after: State, edit tx: Tx) {
  holds = after.books.all_old_rows(before.books, book => {
    access.may_change_book(tx.user_id, tx.role, book)
  })

  kept = tx.keeps_rule("only its uploader or a librarian removes a book", holds)
  proved require kept
}

fn only_its_uploader_changes_title_pages(before: State, after: State, edit tx: Tx) {
  holds = after.title_pages.all_changes(before.title_pages, (id, _, _) => {
    before.books.get(id) is some(book) and access.may_change_book(tx.user_id, tx.role, book)
  })

  kept = tx.keeps_rule("only a book's uploader or a librarian changes its title pages", holds)
  proved require kept
}

// Only its job says which pages are on an embossed sheet.
fn only_a_librarian_removes_an_embossed_job(before: State, after: State, edit tx: Tx) {
  holds = all_job_changes(before, after, (_, change) => match change {
    :removed(job) => tx.role >= access.librarian or not job.has_embossed_sheet()
    else => true
  })

  kept = tx.keeps_rule("only a librarian removes an embossed job", holds)
  proved require kept
}

// Sheets that are already embossed have to match the ones that are still to come.
fn a_book_never_changes(before: State, after: State, edit tx: Tx) {
  holds = after.books.all_changes(before.books, (id, _, _) => comes_or_goes(before, after, id))
    and after.contents.all_changes(before.contents, (id, _, _) => comes_or_goes(before, after, id))
    and after.pages.all_changes(before.pages, ((id, _), _, _) => comes_or_goes(before, after, id))
  kept = tx.keeps_rule("a stored book never changes", holds)
  proved require kept
}

fn comes_or_goes(before: State, after: State, book_id: Str) -> Bool {
  before.books.has(book_id) != after.books.has(book_id)
}

// Its proof depends on there being no stray pages, which `is_valid` says.
fn a_book_comes_and_goes_whole(before: State, after: State, edit tx: Tx) {
  holds = after.books.all_changes(before.books, (id, _, book) => {
    after.contents.has(id) == (book is not none)
      and after.pages.count_under(id) == (book?.page_count else 0)
  })

  tx.guard_rule("a book is added and removed whole", holds)
  if not tx.skips_proof {
    proved require if before.is_valid() { holds }
  }
}

fn title_pages_go_with_their_book(before: State, after: State, edit tx: Tx) {
  holds = after.books.all_changes(before.books, (id, _, _) => {
    after.books.has(id) or not after.title_pages.has(id)
  })

  kept = tx.keeps_rule("a book's title pages are removed with it", holds)
  proved require kept
}

fn a_job_keeps_its_volumes(before: State, after: State, edit tx: Tx) {
  holds = all_job_changes(before, after, (_, change) => match change {
    :edited(earlier, later) => earlier.has_same_sheets(later)
    else => true
  })

  kept = tx.keeps_rule("a job keeps its volumes", holds)
  proved require kept
}

fn a_job_moves_with_its_work(before: State, after: State, edit tx: Tx) {
  holds = all_job_changes(before, after, (_, change) => match change {
    :edited(earlier, later) => earlier.branch == later.branch or earlier.volumes == later.volumes
    else => true
  })

  kept = tx.keeps_rule("a job moves with just the work that was reported", holds)
  proved require kept
}

fn a_job_keeps_its_title_pages(before: State, after: State, edit tx: Tx) {
  holds = after.job_title_pages.all_changes(before.job_title_pages, (id, _, _) => {
    before.jobs.has(id) != after.jobs.has(id)
  })

  kept = tx.keeps_rule("a job keeps its title pages", holds)
  proved require kept
}

// Its proof depends on there being no stray copies, which `is_valid` says.
fn a_job_comes_and_goes_with_its_title_pages(before: State, after: State, edit tx: Tx) {
  holds = all_job_changes(before, after, (id, change) => match change {
    :added(job) => {
      template = after.job_title_pages.get(id)
      template == after.title_pages.get(job.book_id)?.template
        and job.title_sheets == title_sheets(template, job.sides)
    }
    :edited(_, _) => true
    :removed(_) => not after.job_title_pages.has(id)
  })

  tx.guard_rule("a job comes and goes with a copy of its book's title pages", holds)
  if not tx.skips_proof {
    proved require if before.is_valid() { holds }
  }
}

fn a_job_has_its_book_and_branch(before: State, after: State, edit tx: Tx) {
  State { branches, books, .. } = after
  are_found = all_job_changes(before, after, (_, change) => match change {
    :added(job) => books.has(job.book_id) and branches.has(job.branch)
    :edited(earlier, later) => (earlier.book_id == later.book_id or books.has(later.book_id))
      and (earlier.branch == later.branch or branches.has(later.branch))
    :removed(_) => true
  })

  holds = are_found
    and books.all_changes(before.books, (id, _, _) => books.has(id) or not after.has_jobs(id))
    and branches.all_changes(before.branches, (name, _, _) => branches.has(name))
  kept = tx.keeps_rule("a job's book and branch are kept", holds)
  proved require kept
}

fn a_job_ends_with_its_book(before: State, after: State, edit tx: Tx) {
  holds = all_job_changes(before, after, (_, change) => match change {
    :added(job) => after.books.get(job.book_id) is some(book) and job.last_page() == book.page_count
    else => true
  })

  kept = tx.keeps_rule("a job's volumes end where its book does", holds)
  proved require kept
}

// The branch's limits may change afterward, so a download checks them again.
fn a_job_suits_its_new_branch(before: State, after: State, edit tx: Tx) {
  holds = all_job_changes(before, after, (_, change) => match change {
    :added(job) => suits_its_branch(after, job)
    :edited(earlier, later) => earlier.branch == later.branch or suits_its_branch(after, later)
    :removed(_) => true
  })

  kept = tx.keeps_rule("a new or moved job's volumes suit its branch", holds)
  proved require kept
}

fn suits_its_branch(state: State, job: Job) -> Bool {
  state.branches.get(job.branch) is some(limits)
    and job.sides == limits.sides
    and job.volumes.all(volume => volume.sheet_count() <= limits.max_sheets)
}

type JobChange = added(read Job) | edited(earlier: read Job, later: read Job) | removed(read Job)

// Returns whether `rule` is true of each job that has changed, given its id. Each call takes a
// while for a job of thousands of volumes, so no rule makes two.
fn all_job_changes(before: State, after: State, rule: fn(Str, JobChange) -> Bool) -> Bool {
  after.jobs.all_changes(before.jobs, (id, old_job, new_job) => match (old_job, new_job) {
    (none, some(job)) => rule(id, :added(job))
    (some(earlier), some(later)) => rule(id, :edited(earlier, later))
    (some(job), none) => rule(id, :removed(job))
    (none, none) => true
  })
}
