// The routes for the catalog.
import error
import format
import json { Json }
import unicode
import server/http { Request, Response, SignedIn }
import server/verbs { Verbs }
import ./access { Transcriber }
import ./book { Book, Chapter, Contents, Title }
import ./brf { Page }
import ./paging { Paging }
import ./paper { Format, max_pages }
import ./print_pages { PrintPage }
import ./state { database }

// This has room for 10,000 full pages of 40 by 25, written as JSON.
const max_upload_bytes = 16 << 20

pub fn add_routes(edit router: http.Router<Text>) {
  router.read("GET /books", list)
  router.read("GET /books/:id", show)
  router.write("DELETE /books/:id", remove)
  router.with(http.Options { max_body: max_upload_bytes, cpu: 2s }, group => {
    group.write("POST /books", upload)
  })
}

data Summary is Json { id: Text, title: Text, format: Format, pages: Int, uploaded_at: Moment }

fn summary(id: Str, book: Book) -> Summary {
  Summary {
    id,
    title: book.title,
    format: book.format,
    pages: book.page_count,
    uploaded_at: book.uploaded_at,
  }
}

type Chapters = List<Chapter> where it.size <= max_pages
type PrintPages = List<PrintPage> where it.size <= 2 * max_pages

data Upload is Json {
  title: Title,
  format: Format,
  braille: Text,
  chapters: Chapters = [],
  print_pages: PrintPages = [],
}

fn upload(by: Transcriber, request: Request, new: Upload) -> Response {
  pages = request.compute(() => Frozen.of(read_braille(new.braille, new.format)))
  check_chapters(new.chapters, pages.size)
  check_print_pages(new.print_pages, pages.size)

  database.write(request, by.caller, (state, tx) => {
    id = tx.new_id()
    book = Book {
      title: new.title,
      format: new.format,
      page_count: pages.size,
      uploaded_by: tx.user_id,
      uploaded_at: tx.now,
    }

    state.add_book(
      id,
      book,
      Contents { chapters: new.chapters, print_pages: new.print_pages },
      pages,
    )
    http.json_of(201, summary(id, book))
  })
}

fn read_braille(file: Str, format: Format) -> List<Page> {
  brf.read_pages(file, format) catch invalid {
    why: error.Sentence = match invalid {
      :no_pages => "has no pages"
      :too_many_pages => "has more than {max_pages} pages"
      :at(page, line, :not_braille) =>
        "page {page}, line {line} has something that isn't ASCII braille"
      :at(page, line, :too_wide) =>
        "page {page}, line {line} has more than {format.cells_per_line} cells"
      :at(page, _, :too_long) => "page {page} has more than {format.lines_per_page} lines"
    }

    fail bad_field("braille", why)
  }
}

fn check_chapters(chapters: [Chapter], page_count: Int) {
  for index, chapter in chapters {
    if chapter.page > page_count {
      fail bad_field("chapters[{index}].page", "is past the last page, which is {page_count}")
    }

    if index > 0 and chapter.page < chapters[index - 1].page {
      fail bad_field("chapters[{index}].page", "is out of order")
    }
  }
}

fn check_print_pages(listed: [PrintPage], page_count: Int) {
  (index, fault) = print_pages.first_fault(listed, page_count) else return
  fail match fault {
    :past_the_end =>
      bad_field("print_pages[{index}].page", "is past the last page, which is {page_count}")
    :out_of_order => bad_field("print_pages[{index}].page", "is out of order")
    :repeated => bad_field("print_pages[{index}].number", "is listed twice")
  }
}

fn bad_field(field: Str, take why: error.Sentence) -> error.Error {
  error.with_field(error.bad_request(why), field)
}

data Search is http.Query { title: Text = "" }
data Catalog is Json { books: List<Summary>, next: Text? }

fn list(_: SignedIn<Text>, request: Request, search: Search, paging: Paging) -> Catalog {
  wanted = unicode.lower(search.title)
  database.read(request, state => {
    page = state.books.all().page(paging.from, paging.limit, (id, book) => {
      if unicode.lower(book.title).contains(wanted) { summary(id, book) } else { none }
    })

    Catalog { books: page.items, next: page.next }
  })
}

data Details is Json { book: format.Flat<Summary>, contents: format.Flat<Contents> }

fn show(_: SignedIn<Text>, request: Request, id: Str) -> Details {
  database.read(request, state => {
    book = error.found(state.books.get(id))
    Details { book: format.Flat(summary(id, book)), contents: format.Flat(state.contents_of(id)) }
  })
}

// A job needs its book for as long as it may need a replacement sheet.
fn remove(by: Transcriber, request: Request, id: Str) -> Response {
  database.write(request, by.caller, (state, tx) => {
    book = error.found(state.books.get(id))
    if not access.may_remove_book(tx.user_id, tx.role, book) {
      fail error.forbidden("someone else uploaded this book")
    }

    if state.has_jobs(id) {
      fail error.conflict("remove the book's jobs first", code: "has_jobs")
    }

    state.remove_book(id)
    http.empty(204)
  })
}
