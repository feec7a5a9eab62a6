// Jobs whose volumes begin with title pages, from the title's setting to each download.
import tasks
import server/scenarios { Reply, TestClient, kill, start }
import ./scenes {
  add_book, ayam, conflict, hire, job_path, librarian, limits_json, print_page, set_title,
  start_job, test_book, usual_title, volumes_of, with_server,
}

with scenarios

const blank = "\r\n\u{c}"

fn title(volumes: Str, print_pages: Str) -> Text {
  ",AYAM\r\nV {volumes}\r\nP {print_pages}\r\n\u{c}"
}

fn pages(first: Int, last: Int) -> Text {
  List.filled_by(last - first + 1, i => "P{first + i}\r\n\u{c}").join("")
}

fn titled_book(by: TestClient, second_chapter: Int = 7) -> Text {
  id = add_book(by, ayam(second_chapter))
  expect set_title(by, id, usual_title).status() == 200
  id
}

fn start_at(by: TestClient, book_id: Str, max_sheets: Int, sides: Str = "double") -> Reply {
  _ = by.put("/branches/giza", limits_json(sides, max_sheets))
  start_job(by, book_id)
}

fn volume_path(job: Reply, number: Int) -> Text { "{job_path(job)}/volumes/{number}" }

test "each volume begins with a title sheet that says which it is" {
  with_server(() => {
    huda = librarian()
    job = start_at(huda, titled_book(huda), 4)
    expect volumes_of(job) == [(1, 6, 4), (7, 10, 3)]
    expect job.int_at("sheets_needed") == 7
    for i, (from, to, chapters) in [("1", "2", `["One"]`), ("٣", "10", `["Two"]`)] {
      expect job.text_at("volumes.{i}.print_from") == from
        and job.text_at("volumes.{i}.print_to") == to
      expect job.json_at("volumes.{i}.chapters") == chapters
      expect job.int_at("volumes.{i}.title_sheets") == 1
    }

    file = huda.get(volume_path(job, 2))
    expect file.header("x-sheets") == "1-3"
    expect file.body == title("#B OF #B", "#C-#AJ") + blank + pages(7, 10)
  })
}

test "the book is divided for the sheets that the title pages leave" {
  with_server(() => {
    huda = librarian()
    id = titled_book(huda)
    expect volumes_of(start_at(huda, id, 5)) == [(1, 6, 4), (7, 10, 3)]

    whole = start_at(huda, id, 6)
    expect volumes_of(whole) == [(1, 10, 6)]
    expect huda.get(volume_path(whole, 1)).body
      == title("#A OF #A", "#A-#AJ") + blank + pages(1, 10)

    expect conflict(start_at(huda, id, 1)) == "too_thick"
    expect huda.get("/jobs").int_at("jobs.size") == 2

    thin = start_at(huda, id, 2, "single")
    expect volumes_of(thin) == List.filled_by(10, i => (i + 1, i + 1, 2))
    expect huda.get(volume_path(thin, 4)).body == title("#D OF #AJ", "#A-#B") + pages(4, 4)
    expect huda.get(volume_path(thin, 5)).body == title("#E OF #AJ", "#B-#B") + pages(5, 5)
  })
}

test "title sheets count in reports, in every download and toward a lower binding limit" {
  with_server(() => {
    huda = librarian()
    job = start_at(huda, titled_book(huda), 4)
    volume = volume_path(job, 1)
    title_sheet = title("#A OF #B", "#A-#B") + blank
    expect huda.post("{volume}/reports", `{"embossed":"1-3","spoiled":"1"}`).text_at("needed")
      == "1,4"
    expect huda.get("{volume}/remaining").body == title_sheet + pages(5, 6)
    expect huda.get("{volume}/sheets/2").body == pages(1, 2)
    expect huda.get("{volume}/sheets/5").status() == 400

    _ = huda.put("/branches/giza", limits_json("double", 3))
    for part in ["", "/remaining"] { expect conflict(huda.get(volume + part)) == "too_thick" }
    expect huda.get("{volume}/sheets/1").body == title_sheet
    expect huda.get(volume_path(job, 2)).body == title("#B OF #B", "#C-#AJ") + blank + pages(7, 10)
  })
}

test "a job keeps the title pages that it began with, or none" {
  with_server(() => {
    huda = librarian()
    id = add_book(huda, ayam())
    a = start_at(huda, id, 4)
    _ = set_title(huda, id, usual_title)
    b = start_at(huda, id, 4)
    _ = set_title(huda, id, "X\u{c}Y\u{c}Z \{volume}")
    c = start_at(huda, id, 5)
    expect huda.delete("/books/{id}/title-pages").status() == 204

    kill()
    start([])
    expect huda.get("/books/{id}").json_at("title_pages") == "null"
    untitled = huda.get(job_path(a))
    expect volumes_of(untitled) == [(1, 6, 3), (7, 10, 2)]
    for i in 0..2 { expect untitled.int_at("volumes.{i}.title_sheets") == 0 }
    expect huda.get("{volume_path(a, 2)}/sheets/1").body == pages(7, 8)
    expect huda.get("{volume_path(b, 2)}/sheets/1").body == title("#B OF #B", "#C-#AJ") + blank
    expect huda.get(volume_path(c, 2)).body == "X\u{c}Y\u{c}Z #B\u{c}" + blank + pages(7, 10)
  })
}

test "a volume that starts on a back keeps its blank front, and a passage has no title page" {
  with_server(() => {
    huda = librarian()
    id = titled_book(huda, second_chapter: 6)
    job = start_at(huda, id, 4)
    expect volumes_of(job) == [(1, 5, 4), (6, 10, 4)]
    expect huda.get(volume_path(job, 2)).body
      == title("#B OF #B", "#B-#AJ") + blank + blank + pages(6, 10)
    expect huda.get("/books/{id}/passage?branch=giza&from=2").body == blank + pages(4, 6)
  })
}

test "a print page is sent as its label, and a volume without any has an empty line" {
  with_server(() => {
    huda = librarian()
    listed = [print_page("xii", 3, at_top: true), print_page("1", 4)]
    id = add_book(huda, test_book("Miramar", 6, print_pages: listed))
    expect set_title(huda, id, usual_title).status() == 400
    expect set_title(huda, id, usual_title, [("xii", "XII"), ("xiii", "XIII")]).status() == 400
    expect set_title(huda, id, usual_title, [("XII", "XII")]).status() == 200

    job = start_at(huda, id, 2)
    expect job.int_at("volumes.size") == 3
    expect job.json_at("volumes.0.print_from") == "null"
      and job.json_at("volumes.0.print_to") == "null"
    expect huda.get(volume_path(job, 1)).body
      == ",AYAM\r\nV #A OF #C\r\n\r\n\u{c}" + blank + pages(1, 2)
    expect huda.get(volume_path(job, 2)).body == title("#B OF #C", "XII-#A") + blank + pages(3, 4)
    expect huda.get(volume_path(job, 3)).body == title("#C OF #C", "#A-#A") + blank + pages(5, 6)
  })
}

test "only a librarian removes a job whose title sheet is embossed" {
  with_server(() => {
    huda = librarian()
    (id, omar) = (titled_book(huda), hire(huda, "omar", "operator"))
    job = start_at(huda, id, 4)
    expect omar.post("{volume_path(job, 1)}/reports", `{"embossed":"1"}`).status() == 200
    expect omar.delete(job_path(job)).status() == 403
    expect huda.delete(job_path(job)).status() == 204
    expect huda.delete("/books/{id}").status() == 204
  })
}

test "whatever fails, a job that starts as the title pages are replaced has the old or the new" {
  with_server(() => {
    huda = librarian()
    id = titled_book(huda)
    _ = huda.put("/branches/giza", limits_json("double", 7))
    (job, replaced) = simulate(() => {
      tasks.all(() => start_job(huda, id), () => set_title(huda, id, "X\u{c}Y\u{c}Z"))
    })

    shown = huda.get("/books/{id}").text_at("title_pages.braille")
    expect shown == "X\u{c}Y\u{c}Z" or (shown == usual_title and replaced.end is not :status(200))
    if job.end is :status(201) {
      is_new = job.int_at("volumes.0.title_sheets") == 2
      sent = if is_new { "X\u{c}Y\u{c}Z\u{c}" } else { title("#A OF #A", "#A-#AJ") }
      expect huda.get(volume_path(job, 1)).body == sent + blank + pages(1, 10)
    }
  })
}
