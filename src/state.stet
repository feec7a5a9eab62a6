// The stored data, and the rules that every change to it has to pass.
import server/saved_state { Tx }
import server/store
import ./access
import ./book { Book, Contents, Title }
import ./brf { Page, fits }
import ./job { Job }
import ./manuscript { Manuscript }
import ./paper { Limits }
import ./sheets { Span }
import ./title_pages { Template, TitlePages, title_sheets }

pub data JobIndexes { book: store.Index<Text> }

pub JobIndexes is store.Indexes<Text, Job> {
  fn add_keys(edit self, _id: Text, job: Job) { @book.add(job.book_id) }
}

// The catalog is in memory. A book's contents, pages and title pages are on disk, under its id. So
// is a job's own copy of the title pages that it began with.
pub type State {
  pub branches: store.Table<Text, Limits> = store.Table(),
  pub books: store.Table<Text, Book> = store.Table(),
  pub contents: store.Table<Text, Contents, store.OnDisk> = store.Table(),
  pub pages: store.Table<(Text, Int), Page, store.OnDisk> = store.Table(),
  pub title_pages: store.Table<Text, TitlePages, store.OnDisk> = store.Table(),
  pub jobs: store.Table<Text, Job, store.InMemory, JobIndexes> = store.Table(),
  pub job_title_pages: store.Table<Text, Template, store.OnDisk> = store.Table(),
}

pub State is store.Tables

pub const database = saved_state.Database<State>.new()

pub fn State.add_book(
  edit self,
  id: Str,
  title: Title,
  manuscript: Manuscript,
  uploaded_by: Str,
  now: Moment,
) -> Book {
  claim @books.row(id) == result and @contents.row(id) == manuscript.contents
  claim result.format == manuscript.format and result.page_count == manuscript.pages.size
  claim every book_id: Text {
    every number: Int {
      if book_id == id and 1 <= number <= manuscript.pages.size {
        @pages.row((book_id, number)) == manuscript.pages[number - 1]
      } else {
        @pages.row((book_id, number)) == (old @pages).row((book_id, number))
      }
    }
  }

  claim if (old self).is_valid() { @is_valid() }
  claim @pages.count_in(:under(id)) == (old @pages).count_in(:under(id)) + result.page_count

  book = Book {
    title,
    format: manuscript.format,
    page_count: manuscript.pages.size,
    uploaded_by,
    uploaded_at: now,
  }

  @books.insert(id, book)
  @contents.insert(id, manuscript.contents)
  for index, page in manuscript.pages {
    invariant @pages.count_in(:under(id)) == (old @pages).count_in(:under(id)) + index
    invariant every book_id: Text {
      every number: Int {
        if book_id == id and 1 <= number <= index {
          @pages.row((book_id, number)) == manuscript.pages[number - 1]
        } else {
          @pages.row((book_id, number)) == (old @pages).row((book_id, number))
        }
      }
    }

    @pages.insert((id, index + 1), page)
  }

  book
}

pub fn State.remove_book(edit self, id: Str) {
  @books.remove(id)
  @contents.remove(id)
  @title_pages.remove(id)
  _ = @pages.remove_range(:under(id))
}

pub fn State.remove_job(edit self, id: Str) {
  @jobs.remove(id)
  @job_title_pages.remove(id)
}

pub fn State.contents_of(self, book_id: Str) -> Contents {
  @contents.get(book_id) else panic("a book is saved with its contents")
}

pub fn State.pages_of(self, book_id: Str, span: Span) -> List<Page> {
  claim result.size == span.last - span.first + 1
  claim every index, page in result { @pages.row((book_id, span.first + index)) == page }

  var pages = List<Page>()
  for number in span.first..span.last + 1 {
    pages.push(@pages.get((book_id, number)) else panic("a book is saved with all of its pages"))
  }

  pages
}

pub fn State.has_jobs(self, book_id: Str) -> Bool { @jobs.count_by(it => it.book, book_id) > 0 }

pub State is saved_state.Stored {
  keeps_members = true

  fn rules(before: State, after: State, edit tx: Tx) {
    // A new table has to be listed here.
    State { branches, books, contents, pages, title_pages, jobs, job_title_pages } = after

    // These two aren't proved, since a proof can't see that a route has checked the caller's role.
    by_librarian = branches.all_changes(before.branches, (_, _, _) => tx.role >= access.librarian)
    tx.guard_rule("only a librarian changes a branch", by_librarian)

    by_transcriber = books.all_changes(before.books, (_, _, _) => tx.role >= access.transcriber)
    tx.guard_rule("an operator can't add or remove a book", by_transcriber)

    by_uploader =
      books.all_old_rows(before.books, book => access.may_change_book(tx.user_id, tx.role, book))
    kept_by_uploader = tx.keeps_rule("only its uploader or a librarian removes a book", by_uploader)
    proved require kept_by_uploader

    titled_by_uploader = title_pages.all_changes(before.title_pages, (id, _, _) => {
      before.books.get(id) is some(book) and access.may_change_book(tx.user_id, tx.role, book)
    })

    kept_titled_by_uploader = tx.keeps_rule(
      "only a book's uploader or a librarian changes its title pages",
      titled_by_uploader,
    )
    proved require kept_titled_by_uploader

    // Sheets that are already embossed have to match the ones that are still to come.
    is_unchanged = books.all_changes(before.books, (id, _, _) => comes_or_goes(before, after, id))
      and contents.all_changes(before.contents, (id, _, _) => comes_or_goes(before, after, id))
      and pages.all_changes(before.pages, ((id, _), _, _) => comes_or_goes(before, after, id))
    kept_is_unchanged = tx.keeps_rule("a stored book never changes", is_unchanged)
    proved require kept_is_unchanged

    // This one is proved at the end, since it depends on there being no stray pages.
    is_whole = books.all_changes(before.books, (id, _, book) => {
      contents.has(id) == (book is not none) and pages.count_under(id) == (book?.page_count else 0)
    })

    tx.guard_rule("a book is added and removed whole", is_whole)

    none_left =
      books.all_changes(before.books, (id, _, _) => books.has(id) or not title_pages.has(id))
    kept_none_left = tx.keeps_rule("a book's title pages are removed with it", none_left)
    proved require kept_none_left

    same_volumes = jobs.all_changes(before.jobs, (_, old_job, new_job) => match (old_job, new_job) {
      (some(earlier), some(later)) => earlier.has_same_sheets(later)
      else => true
    })

    kept_same_volumes = tx.keeps_rule("a job keeps its volumes", same_volumes)
    proved require kept_same_volumes

    same_work = jobs.all_changes(before.jobs, (_, old_job, new_job) => {
      (some(earlier), some(later)) = (old_job, new_job) else return true
      earlier.branch == later.branch or earlier.volumes == later.volumes
    })

    kept_same_work = tx.keeps_rule("a job moves with just the work that was reported", same_work)
    proved require kept_same_work

    same_title_pages = job_title_pages.all_changes(before.job_title_pages, (id, _, _) => {
      before.jobs.has(id) != jobs.has(id)
    })

    kept_same_title_pages = tx.keeps_rule("a job keeps its title pages", same_title_pages)
    proved require kept_same_title_pages

    // This one is proved at the end too, since it depends on there being no stray copies.
    has_own_copy = jobs.all_changes(
      before.jobs,
      (id, old_job, new_job) => match (old_job, new_job) {
        (none, some(job)) => {
          template = job_title_pages.get(id)
          template == title_pages.get(job.book_id)?.template
            and job.title_sheets == title_sheets(template, job.sides)
        }
        (some(_), none) => not job_title_pages.has(id)
        else => true
      },
    )

    tx.guard_rule("a job comes and goes with a copy of its book's title pages", has_own_copy)

    // Only its job says which pages are on an embossed sheet.
    removed_by_librarian = jobs.all_changes(before.jobs, (_, old_job, new_job) => {
      (some(job), none) = (old_job, new_job) else return true
      tx.role >= access.librarian or not job.has_embossed_sheet()
    })

    kept_removed_by_librarian =
      tx.keeps_rule("only a librarian removes an embossed job", removed_by_librarian)
    proved require kept_removed_by_librarian

    has_sources = jobs.all_new_values(before.jobs, job => job.book_id, id => books.has(id))
      and jobs.all_new_values(before.jobs, job => job.branch, name => branches.has(name))
      and books.all_changes(before.books, (id, _, _) => books.has(id) or not after.has_jobs(id))
      and branches.all_changes(before.branches, (name, _, _) => branches.has(name))
    kept_has_sources = tx.keeps_rule("a job's book and branch are kept", has_sources)
    proved require kept_has_sources

    covers_book = jobs.all_changes(before.jobs, (_, old_job, new_job) => {
      (none, some(job)) = (old_job, new_job) else return true
      books.get(job.book_id) is some(book) and job.last_page() == book.page_count
    })

    kept_covers_book = tx.keeps_rule("a job's volumes end where its book does", covers_book)
    proved require kept_covers_book

    // The branch's limits may change afterward, so a download checks them again.
    suits_branch = jobs.all_changes(before.jobs, (_, old_job, new_job) => {
      job = new_job else return true
      if old_job is some(earlier) and earlier.branch == job.branch { return true }
      branches.get(job.branch) is some(limits)
        and job.sides == limits.sides
        and job.volumes.all(volume => volume.sheet_count() <= limits.max_sheets)
    })

    kept_suits_branch = tx.keeps_rule("a new or moved job's volumes suit its branch", suits_branch)
    proved require kept_suits_branch

    if not tx.skips_proof {
      proved require if before.is_valid() { after.is_valid() }
      proved require if before.is_valid() { is_whole and has_own_copy }
      proved require if before.is_valid() { after.keeps_sheets_of(before) }
    }
  }
}

// Each book has its contents, in order, and just its own pages, which fit its format. Each job has
// its book and its branch, and its volumes end with the book and have just the sheets for its title
// pages. All title pages suit their book. This never runs: it's true of a new library, and every
// change is proved to keep it true.
pub spec fn State.is_valid(self) -> Bool {
  (every id: Text {
    if @books.row(id) is some(book) {
      @contents.row(id) is some(contents) and contents.are_for(book.page_count)
    }
  })
    and (every id: Text {
      every number: Int {
        if @books.row(id) is some(book) and 1 <= number <= book.page_count {
          @pages.row((id, number)) is some(page) and fits(page, book.format)
        } else {
          @pages.row((id, number)) is none
        }
      }
    })
    and (every id: Text {
      if @title_pages.row(id) is some(found) { @suits_book(found.template, id) }
    })
    and (every id: Text {
      if @jobs.row(id) is some(job) {
        @books.row(job.book_id) is some(book)
          and job.last_page() == book.page_count
          and @branches.row(job.branch) is not none
          and job.title_sheets == title_sheets(@job_title_pages.row(id), job.sides)
          and if @job_title_pages.row(id) is some(template) { @suits_book(template, job.book_id) }
      } else {
        @job_title_pages.row(id) is none
      }
    })
}

spec fn State.suits_book(self, template: Template, book_id: Str) -> Bool {
  @books.row(book_id) is some(book)
    and @contents.row(book_id) is some(contents)
    and template.is_for(book, contents.print_pages)
}

// While a job lasts, no change alters what's on its sheets. So a replacement matches the original.
pub spec fn State.keeps_sheets_of(self, before: State) -> Bool {
  every id: Text {
    if before.jobs.row(id) is some(earlier) and @jobs.row(id) is some(later) {
      earlier.has_same_sheets(later)
        and @job_title_pages.row(id) == before.job_title_pages.row(id)
        and @contents.row(earlier.book_id) == before.contents.row(earlier.book_id)
        and every number: Int {
          @pages.row((earlier.book_id, number)) == before.pages.row((earlier.book_id, number))
        }
    }
  }
}

pub proof fn new_state_is_valid() { claim State {}.is_valid() }

fn comes_or_goes(before: State, after: State, book_id: Str) -> Bool {
  before.books.has(book_id) != after.books.has(book_id)
}
