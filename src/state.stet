// The stored data, and what's true of it after every change.
part state_rules

import server/saved_state { Tx }
import server/store
import ./access
import ./book { Book, Contents, Title }
import ./brf { Page, fits }
import ./job { Job }
import ./manuscript { Manuscript }
import ./paper { Limits }
import ./sheets { Span }
import ./title_pages { Template, TitlePages, title_sheets }

pub data JobIndexes { book: store.Index<Text> }

pub JobIndexes is store.Indexes<Text, Job> {
  fn add_keys(edit self, _id: Text, job: Job) { @book.add(job.book_id) }
}

// The catalog is in memory. A book's contents, pages and title pages are on disk, under its id. So
// is a job's own copy of the title pages that it began with.
pub type State {
  pub branches: store.Table<Text, Limits> = store.Table(),
  pub books: store.Table<Text, Book> = store.Table(),
  pub contents: store.Table<Text, Contents, store.OnDisk> = store.Table(),
  pub pages: store.Table<(Text, Int), Page, store.OnDisk> = store.Table(),
  pub title_pages: store.Table<Text, TitlePages, store.OnDisk> = store.Table(),
  pub jobs: store.Table<Text, Job, store.InMemory, JobIndexes> = store.Table(),
  pub job_title_pages: store.Table<Text, Template, store.OnDisk> = store.Table(),
}

pub State is store.Tables

pub const database = saved_state.Database<State>.new()

pub fn State.add_book(
  edit self,
  id: Str,
  title: Title,
  manuscript: Manuscript,
  uploaded_by: Str,
  now: Moment,
) -> Book {
  claim @books.row(id) == result and @contents.row(id) == manuscript.contents
  claim result.format == manuscript.format and result.page_count == manuscript.pages.size
  claim every book_id: Text {
    every number: Int {
      if book_id == id and 1 <= number <= manuscript.pages.size {
        @pages.row((book_id, number)) == manuscript.pages[number - 1]
      } else {
        @pages.row((book_id, number)) == (old @pages).row((book_id, number))
      }
    }
  }

  claim if (old self).is_valid() { @is_valid() }
  claim @pages.count_in(:under(id)) == (old @pages).count_in(:under(id)) + result.page_count

  book = Book {
    title,
    format: manuscript.format,
    page_count: manuscript.pages.size,
    uploaded_by,
    uploaded_at: now,
  }

  @books.insert(id, book)
  @contents.insert(id, manuscript.contents)
  for index, page in manuscript.pages {
    invariant @pages.count_in(:under(id)) == (old @pages).count_in(:under(id)) + index
    invariant every book_id: Text {
      every number: Int {
        if book_id == id and 1 <= number <= index {
          @pages.row((book_id, number)) == manuscript.pages[number - 1]
        } else {
          @pages.row((book_id, number)) == (old @pages).row((book_id, number))
        }
      }
    }

    @pages.insert((id, index + 1), page)
  }

  book
}

pub fn State.remove_book(edit self, id: Str) {
  @books.remove(id)
  @contents.remove(id)
  @title_pages.remove(id)
  _ = @pages.remove_range(:under(id))
}

pub fn State.remove_job(edit self, id: Str) {
  @jobs.remove(id)
  @job_title_pages.remove(id)
}

pub fn State.contents_of(self, book_id: Str) -> Contents {
  @contents.get(book_id) else panic("a book is saved with its contents")
}

pub fn State.pages_of(self, book_id: Str, span: Span) -> List<Page> {
  claim result.size == span.last - span.first + 1
  claim every index, page in result { @pages.row((book_id, span.first + index)) == page }

  var pages = List<Page>()
  for number in span.first..span.last + 1 {
    pages.push(@pages.get((book_id, number)) else panic("a book is saved with all of its pages"))
  }

  pages
}

pub fn State.has_jobs(self, book_id: Str) -> Bool { @jobs.count_by(it => it.book, book_id) > 0 }

// Each book has its contents, in order, and just its own pages, which fit its format. Each job has
// its book and its branch, and its volumes end with the book and have just the sheets for its title
// pages. All title pages suit their book. This never runs: it's true of a new library, and every
// change is proved to keep it true.
pub spec fn State.is_valid(self) -> Bool {
  (every id: Text {
    if @books.row(id) is some(book) {
      @contents.row(id) is some(contents) and contents.are_for(book.page_count)
    }
  })
    and (every id: Text {
      every number: Int {
        if @books.row(id) is some(book) and 1 <= number <= book.page_count {
          @pages.row((id, number)) is some(page) and fits(page, book.format)
        } else {
          @pages.row((id, number)) is none
        }
      }
    })
    and (every id: Text {
      if @title_pages.row(id) is some(found) { @suits_book(found.template, id) }
    })
    and (every id: Text {
      if @jobs.row(id) is some(job) {
        @books.row(job.book_id) is some(book)
          and job.last_page() == book.page_count
          and @branches.row(job.branch) is not none
          and job.title_sheets == title_sheets(@job_title_pages.row(id), job.sides)
          and if @job_title_pages.row(id) is some(template) { @suits_book(template, job.book_id) }
      } else {
        @job_title_pages.row(id) is none
      }
    })
}

spec fn State.suits_book(self, template: Template, book_id: Str) -> Bool {
  @books.row(book_id) is some(book)
    and @contents.row(book_id) is some(contents)
    and template.is_for(book, contents.print_pages)
}

// While a job lasts, no change alters what's on its sheets. So a replacement matches the original.
pub spec fn State.keeps_sheets_of(self, before: State) -> Bool {
  every id: Text {
    if before.jobs.row(id) is some(earlier) and @jobs.row(id) is some(later) {
      earlier.has_same_sheets(later)
        and @job_title_pages.row(id) == before.job_title_pages.row(id)
        and @contents.row(earlier.book_id) == before.contents.row(earlier.book_id)
        and every number: Int {
          @pages.row((earlier.book_id, number)) == before.pages.row((earlier.book_id, number))
        }
    }
  }
}

pub proof fn new_state_is_valid() { claim State {}.is_valid() }
