// Takes the largest book through each route of the built server, across a kill.
import exec
import json { Json }
import settings
import web

const page_count = 10_000

data Session is Json { token: Text }
data Saved is Json { id: Text }
data Volume is Json { number: Int, sheets: Int }
data Job is Json { id: Text, branch: Text, volumes: List<Volume> }
data Progress is Json { needed: Text }
data Chapter is Json { title: Text, page: Int }
data PrintPage is Json { number: Text, page: Int }
data Label is Json { number: Text, braille: Text }

fn start() -> exec.Child {
  program = settings.program("PROGRAM") else panic("PROGRAM isn't set")
  options = exec.Start {
    output: :pipe,
    error: :inherit,
    overrides: exec.any_environment(),
    settings: [
      exec.EnvVar { name: "LIBRARIAN_NAME", value: "huda" },
      exec.EnvVar { name: "LIBRARIAN_PASSWORD", value: "a long password" },
    ],
  }

  :started(server) = exec.start(program, options) else panic("the server didn't start")
  if Exec.stream(server, :output)?.next() is none { panic("the server didn't start") }
  server
}

// Each page is full, and differs from the others.
fn pages(first: Int, last: Int) -> Text {
  List
    .filled_by(last - first + 1, i => "{(first + i).zero_pad(40)}\r\n".repeat(25) + "\u{c}")
    .join("")
}

fn upload(api: web.Client) -> Text {
  chapters = List.filled_by(page_count, i => Chapter { title: "Chapter {i + 1}", page: i + 1 })
  print_pages =
    List.filled_by(2 * page_count, i => PrintPage { number: "{i + 1}", page: i / 2 + 1 })
  body = json.object()
    .put("title", "Lisan al-Arab")
    .object("format", json.object().put("cells_per_line", 40).put("lines_per_page", 25))
    .put("braille", pages(1, page_count))
    .put("chapters", chapters)
    .put("print_pages", print_pages)
    .finish()

  api.post_json<Saved>("/books", body).id
}

// The longest title pages, and the widest label for every print page.
fn set_title_pages(api: web.Client, book: Str) {
  labels =
    List.filled_by(2 * page_count, i => Label { number: "{i + 1}", braille: (i + 1).zero_pad(20) })
  body = json.object()
    .put("braille", title_pages(`{volume} {volumes}`, `{from}{to}`))
    .put("labels", labels)
    .finish()

  _ = api.request("/books/{book}/title-pages", web.Request { method: "PUT", body: :json(body) })
}

// Filled in, these would be five times the size of the largest request.
fn is_overfull_title_refused(api: web.Client, book: Str) -> Bool {
  body = json.object()
    .put("braille", `{to}`.repeat(4_000_000))
    .put("labels", [Label { number: "1", braille: "A".repeat(20) }])
    .finish()

  api.send("/books/{book}/title-pages", web.Request { method: "PUT", body: :json(body) }).status()
    == 400
}

fn title_pages(volumes: Str, print_pages: Str) -> Text {
  ("{volumes}\r\n" + "{print_pages}\r\n".repeat(24) + "\u{c}").repeat(10)
}

fn set_limits(api: web.Client, branch: Str, sides: Str, max_sheets: Int) {
  limits = json.object()
    .put("cells_per_line", 40)
    .put("lines_per_page", 25)
    .put("sides", sides)
    .put("max_sheets", max_sheets)
    .finish()

  _ = api.request("/branches/{branch}", web.Request { method: "PUT", body: :json(limits) })
}

fn start_job(api: web.Client, book: Str, branch: Str, sides: Str, max_sheets: Int) -> Job {
  set_limits(api, branch, sides, max_sheets)
  api.post_json<Job>("/jobs", json.object().put("book", book).put("branch", branch).finish())
}

fn move(api: web.Client, job: Job, branch: Str, sides: Str) {
  set_limits(api, branch, sides, 1_000)
  moved = api.post_json<Job>("/jobs/{job.id}/move", json.object().put("branch", branch).finish())
  check(moved == Job { ..job, branch }, "wrong moved job")
}

fn check(is_true: Bool, what: Literal) {
  if not is_true { panic(what) }
}

fn main() {
  url = settings.url("URL") else panic("URL isn't set")
  var api = web.Client { site: web.site(url) }, server = start()
  token = api.post_json<Session>("/login", `{"name":"huda","password":"a long password"}`).token
  api.auth = web.bearer_from_secret(copy token, url)

  book = upload(api)
  thick = start_job(api, book, "giza", "double", 1_000)
  thin = start_job(api, book, "shubra", "single", 1)
  check(thick.volumes.map(volume => volume.sheets) == List.filled(5, 1_000), "wrong thick volumes")
  check(thin.volumes.size == page_count, "wrong thin volumes")
  progress = api.post_json<Progress>(
    "/jobs/{thick.id}/volumes/5/reports",
    `{"embossed":"1-600","spoiled":"7"}`,
  )
  check(progress.needed == "7,601-1000", "wrong sheets needed")
  _ = api.post_json<Progress>("/jobs/{thin.id}/volumes/{page_count}/reports", `{"embossed":"1"}`)

  set_title_pages(api, book)
  check(is_overfull_title_refused(api, book), "overfull title pages weren't refused")
  titled = start_job(api, book, "maadi", "single", 11)
  check(
    titled.volumes.map(volume => volume.sheets) == List.filled(page_count, 11),
    "wrong titled volumes",
  )

  move(api, thick, "helwan", "double")
  move(api, titled, "zamalek", "single")

  _ = exec.stop(server, :kill, 0s)
  server = start()

  var whole = List<u8>()
  for volume in thick.volumes {
    whole.extend(api.get("/jobs/{thick.id}/volumes/{volume.number}").body)
  }

  check(whole == pages(1, page_count).bytes, "the volumes aren't the book")

  remaining = api.get("/jobs/{thick.id}/volumes/5/remaining").body
  check(
    remaining == (pages(8_013, 8_014) + pages(9_201, page_count)).bytes,
    "wrong remaining sheets",
  )
  replacement = api.get("/jobs/{thick.id}/volumes/2/sheets/1000").body
  check(replacement == pages(3_999, 4_000).bytes, "wrong replacement")
  last_title = title_pages("#AJJJJ #AJJJJ", 19_998.zero_pad(20) + 20_000.zero_pad(20))
  last_volume = api.get("/jobs/{titled.id}/volumes/{page_count}").body
  check(last_volume == (last_title + pages(page_count, page_count)).bytes, "wrong titled volume")
  passage = api.get("/books/{book}/passage?branch=giza&from=1&to={2 * page_count}").body
  check(passage == whole, "the longest passage isn't the book")

  // With its commas escaped, this list is close to the 32 KiB that a request's headers may have.
  odd_sheets = List.filled_by(4_000, i => "{2 * i + 1}").join(",")
  scattered = api.get(
    "/books/{book}/passage?branch=shubra&from=1&to={2 * page_count}&sides=single&sheets={odd_sheets}"
  )
  odd_pages = List.filled_by(4_000, i => pages(2 * i + 1, 2 * i + 1)).join("")
  check(scattered.body == odd_pages.bytes, "wrong scattered sheets")
  check(scattered.header("x-sheets") == odd_sheets, "wrong list of scattered sheets")

  check(api.get_json<Job>("/jobs/{thin.id}").volumes == thin.volumes, "the job has changed")
  check(api.get_json<Job>("/jobs/{titled.id}").branch == "zamalek", "the move is lost")
  check(api.get_json<Saved>("/books/{book}").id == book, "the book is lost")
  _ = api.get("/jobs")

  for job in [thick, thin, titled] {
    _ = api.request("/jobs/{job.id}", web.Request { method: "DELETE" })
  }

  _ = api.request("/books/{book}", web.Request { method: "DELETE" })
  check(exec.stop(server, :term, 10s) is :exited(0), "the server didn't stop cleanly")
}
