// Helpers for the tests that run the whole server on a simulated network, disk and clock.
import json { Json }
import server/scenarios { Reply, TestClient, anonymous, as_user }
import ./main

pub fn with_server(scene: fn()) {
  scenarios.run(
    main.main,
    settings: ["LIBRARIAN_NAME=huda", "LIBRARIAN_PASSWORD=huda password"],
    scene,
  )
}

pub fn try_log_in(name: Str, password: Str) -> Reply {
  anonymous().post("/login", json.object().put("name", name).put("password", password).finish())
}

pub fn logged_in(name: Str) -> TestClient {
  as_user(name).with_login(try_log_in(name, "{name} password"))
}

pub fn librarian() -> TestClient { logged_in("huda") }

pub fn limits_json(sides: Str, max_sheets: Int, cells: Int = 40, lines: Int = 25) -> Text {
  json.object()
    .put("cells_per_line", cells)
    .put("lines_per_page", lines)
    .put("sides", sides)
    .put("max_sheets", max_sheets)
    .finish()
}

pub fn person_json(name: Str, role: Str) -> Text {
  json.object().put("name", name).put("password", "{name} password").put("role", role).finish()
}

// Has a librarian add someone to the staff, and logs them in.
pub fn hire(by: TestClient, name: Str, role: Str) -> TestClient {
  expect by.post("/staff", person_json(name, role)).status() == 201
  logged_in(name)
}

// An upload. These aren't the server's own types, so that they can hold what it refuses, and the
// tests notice if it renames a field.
pub data TestBook {
  title: Text = "Miramar",
  format: TestFormat = TestFormat {},
  braille: Text,
  chapters: List<TestChapter> = [],
  print_pages: List<TestPrintPage> = [],
}

pub data TestFormat { cells_per_line: Int = 40, lines_per_page: Int = 25 }
pub data TestChapter { title: Text, page: Int }
pub data TestPrintPage { number: Text, page: Int, at_top: Bool? }
pub TestBook is Json

pub fn print_page(number: Str, page: Int, at_top: Bool? = none) -> TestPrintPage {
  TestPrintPage { number, page, at_top }
}

// A book whose pages say "P1", "P2" and so on.
pub fn test_book(
  title: Str,
  page_count: Int,
  chapter_starts: [Int] = [],
  print_pages: [TestPrintPage] = [],
) -> TestBook {
  TestBook {
    title,
    braille: List.filled_by(page_count, i => "P{i + 1}\r\n\u{c}").join(""),
    chapters: chapter_starts.map(page => TestChapter { title: "Chapter", page }),
    print_pages,
  }
}

// A book of ten pages, with named chapters and an Arabic digit among its print pages.
pub fn ayam(second_chapter: Int = 7) -> TestBook {
  TestBook {
    ..test_book("الأيام", 10),
    chapters: [
      TestChapter { title: "One", page: 1 },
      TestChapter { title: "Two", page: second_chapter },
    ],
    print_pages: [
      print_page("1", 1),
      print_page("2", 4),
      print_page("٣", 7, at_top: true),
      print_page("10", 9),
    ],
  }
}

pub fn post_book(by: TestClient, book: TestBook) -> Reply { by.post("/books", json.encode(book)) }

// Uploads a book, and returns its id.
pub fn add_book(by: TestClient, book: TestBook) -> Text { post_book(by, book).text_at("id") }

pub fn job_json(book_id: Str, branch: Str) -> Text {
  json.object().put("book", book_id).put("branch", branch).finish()
}

pub fn start_job(by: TestClient, book_id: Str, branch: Str = "giza") -> Reply {
  by.post("/jobs", job_json(book_id, branch))
}

pub fn job_path(started: Reply) -> Text { "/jobs/{started.text_at("id")}" }

// Returns each volume's first page, last page and sheets.
pub fn volumes_of(job: Reply) -> List<(Int, Int, Int)> {
  List.filled_by(job.int_at("volumes.size"), i => {
    (
      job.int_at("volumes.{i}.first_page"),
      job.int_at("volumes.{i}.last_page"),
      job.int_at("volumes.{i}.sheets"),
    )
  })
}

// A book, and the binding limit of the double-sided branch that embosses it.
pub data Sample { book: TestBook, max_sheets: Int, title_pages: Text? = none }

// Pages 1 to 6, on 3 sheets.
pub const one_volume = Sample { book: test_book("Miramar", 6, [], one_to_a_page(6)), max_sheets: 4 }

// Pages 1 to 6 and 7 to 10, on 3 and 2 sheets.
pub const two_volumes = Sample {
  book: test_book("Miramar", 10, [1, 7], one_to_a_page(10)),
  max_sheets: 3,
}

// Pages 1 to 7, 8 to 12 and 13 to 19, on 4, 3 and 4 sheets.
pub const three_volumes = Sample { book: test_book("Miramar", 19, [1, 8, 13]), max_sheets: 4 }

// Adds the branch "giza" and the sample's book, and returns the path of a job for them.
pub fn sample_job(by: TestClient, sample: Sample) -> Text {
  _ = by.put("/branches/giza", limits_json("double", sample.max_sheets))
  book_id = add_book(by, sample.book)
  if sample.title_pages is some(braille) { expect set_title(by, book_id, braille).status() == 200 }
  job_path(start_job(by, book_id))
}

// Each braille page starts the print page of its number.
fn one_to_a_page(page_count: Int) -> List<TestPrintPage> {
  List.filled_by(page_count, i => print_page("{i + 1}", i + 1, at_top: true))
}

pub const usual_title = ",AYAM\r\nV \{volume} OF \{volumes}\r\nP \{from}-\{to}\r\n"

data TestLabel is Json { number: Text, braille: Text }

// `labels` has a print page's number, and then its cells.
pub fn set_title(by: TestClient, book_id: Str, braille: Str, labels: [(Str, Str)] = []) -> Reply {
  var draft = json.object().put("braille", braille)
  if not labels.is_empty() {
    draft =
      draft.put("labels", labels.map(((number, cells)) => TestLabel { number, braille: cells }))
  }

  by.put("/books/{book_id}/title-pages", draft.finish())
}

// Shows a download of a `test_book` with a space between its sides, and a dash for a blank one.
pub fn sides_in(file: Reply) -> Text {
  expect file.status() == 200 and file.body.ends_with("\u{c}")

  file.body.trim_suffix("\u{c}")
    .split('\u{c}')
    .map(side => if side == "\r\n" { "-" } else { side.trim() })
    .join(" ")
}

// Returns the field for which a request was refused.
pub fn field_at_fault(refusal: Reply) -> Text {
  expect refusal.status() == 400
  refusal.text_at("field")
}

// Returns the code of a refusal that has the status 409.
pub fn conflict(refusal: Reply) -> Text {
  expect refusal.status() == 409
  refusal.text_at("error")
}

// Returns the name for which a request was refused.
pub fn unknown_name(refusal: Reply) -> Text {
  expect refusal.text_at("error") == "unknown_name"
  field_at_fault(refusal)
}
