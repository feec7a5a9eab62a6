// The routes for the catalog.
import error
import format
import json { Json }
import server/http { Request, Response, SignedIn }
import server/saved_state { Tx }
import server/verbs { Verbs }
import ./access { Transcriber }
import ./book { Book, Chapter, Contents, Title }
import ./manuscript { Manuscript }
import ./options
import ./paging { Paging }
import ./paper { Format, max_pages }
import ./print_pages { PrintPage }
import ./state { State, database }
import ./title_pages { Draft, Template, TitlePages }
import ./title_search { TitleSearch }

// This has room for 10,000 full pages of 40 by 25, written as JSON.
const max_upload_bytes = 16 << 20

pub fn add_routes(edit router: http.Router<Text>) {
  router.read("GET /books", list)
  router.read("GET /books/:id", show)
  router.write("DELETE /books/:id", remove)
  router.write("DELETE /books/:id/title-pages", remove_title_pages)
  router.with(http.Options { max_body: max_upload_bytes, cpu: 2s }, group => {
    group.write("POST /books", upload)
    group.write("PUT /books/:id/title-pages", set_title_pages)
  })
}

data Summary is Json { id: Text, title: Text, format: Format, pages: Int, uploaded_at: Moment }

fn summary(id: Str, book: Book) -> Summary {
  Summary {
    id,
    title: book.title,
    format: book.format,
    pages: book.page_count,
    uploaded_at: book.uploaded_at,
  }
}

type Chapters = List<Chapter> where it.size <= max_pages
type PrintPages = List<PrintPage> where it.size <= 2 * max_pages

data Upload is Json {
  title: Title,
  format: Format,
  braille: Text,
  chapters: Chapters = [],
  print_pages: PrintPages = [],
}

fn upload(by: Transcriber, request: Request, sent: http.Later<Upload>) -> Response {
  options.check_names(request, [])
  new = sent.read()
  contents = Contents { chapters: new.chapters, print_pages: new.print_pages }
  manuscript = request.compute(() => Frozen.of(Manuscript(new.braille, new.format, contents)))

  database.write(request, by.caller, (state, tx) => {
    id = tx.new_id()
    book = state.add_book(id, new.title, manuscript, tx.user_id, tx.now)
    http.json_of(201, summary(id, book))
  })
}

data Search is http.Query { title: Text = "" }
data Catalog is Json { books: List<Summary>, next: Text? }

fn list(_: SignedIn<Text>, request: Request, search: Search, paging: Paging) -> Catalog {
  wanted = TitleSearch(search.title)
  database.read(request, state => {
    page = state.books.all().page(paging.from, paging.limit, (id, book) => {
      if wanted.finds(book.title) { summary(id, book) } else { none }
    })

    Catalog { books: page.items, next: page.next }
  })
}

data Details { book: format.Flat<Summary>, contents: format.Flat<Contents>, title_pages: Draft? }
Details is Json { writes_null = true }

fn show(_: SignedIn<Text>, request: Request, id: Str) -> Details {
  database.read(request, state => {
    book = error.found(state.books.get(id))
    Details {
      book: format.Flat(summary(id, book)),
      contents: format.Flat(state.contents_of(id)),
      title_pages: state.title_pages.get(id)?.draft,
    }
  })
}

// A job needs its book for as long as it may need a replacement sheet.
fn remove(by: Transcriber, request: Request, id: Str) -> Response {
  options.check_names_and_no_body(request, [])
  database.write(request, by.caller, (state, tx) => {
    _ = book_to_change(state, tx, id)
    if state.has_jobs(id) {
      fail error.conflict("remove the book's jobs first", code: "has_jobs")
    }

    state.remove_book(id)
    http.empty(204)
  })
}

fn set_title_pages(
  by: Transcriber,
  request: Request,
  id: Str,
  sent: http.Later<Draft>,
) -> Response {
  options.check_names(request, [])
  draft = sent.read()
  database.write(request, by.caller, (state, tx) => {
    book = book_to_change(state, tx, id)
    template = Template(draft, book, state.contents_of(id).print_pages)
    state.title_pages.put(id, TitlePages { draft, template })
    http.json_of(200, draft)
  })
}

fn remove_title_pages(by: Transcriber, request: Request, id: Str) -> Response {
  options.check_names_and_no_body(request, [])
  database.write(request, by.caller, (state, tx) => {
    _ = book_to_change(state, tx, id)
    state.title_pages.remove(id)
    http.empty(204)
  })
}

fn book_to_change(state: State, tx: Tx, id: Str) -> Book {
  book = error.found(state.books.get(id))
  if not access.may_change_book(tx.user_id, tx.role, book) {
    fail error.forbidden("someone else uploaded this book")
  }

  book
}
