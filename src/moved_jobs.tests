// Jobs that are handed from one branch to another.
import json
import tasks
import server/scenarios { Reply, TestClient, anonymous, kill, start }
import ./scenes {
  Sample, add_book, conflict, field_at_fault, hire, job_path, librarian, limits_json, sample_job,
  sides_in, start_job, test_book, with_server,
}

with scenarios

// Adds giza and maadi, and returns the path of a job at giza. Its volumes are pages 1 to 6 and 7 to
// 10, on 4 and 3 sheets with their title sheets. Sheets 1 and 3 of the first are good.
fn interrupted_job(by: TestClient) -> Text {
  job = sample_job(by, Sample {
    book: test_book("Miramar", 10, [1, 7]),
    max_sheets: 4,
    title_pages: `V {volume} OF {volumes}`,
  })

  _ = by.put("/branches/maadi", limits_json("double", 6, 42, 27))
  expect by.post("{job}/volumes/1/reports", `{"embossed":"1-3","spoiled":"2"}`).status() == 200
  job
}

fn move(by: TestClient, job: Str, branch: Str) -> Reply {
  by.post("{job}/move", json.object().put("branch", branch).finish())
}

// Returns the paths of the jobs that are listed for this query.
fn listed(by: TestClient, query: Str) -> List<Text> {
  reply = by.get("/jobs?{query}")
  List.filled_by(reply.int_at("jobs.size"), i => "/jobs/{reply.text_at("jobs.{i}.id")}")
}

test "a moved job differs only in its branch, and gets just the sheets that it still needs" {
  with_server(() => {
    huda = librarian()
    (job, omar) = (interrupted_job(huda), hire(huda, "omar", "operator"))
    before = omar.get(job).body

    moved = move(omar, job, "maadi")
    expect moved.status() == 200 and moved.text_at("branch") == "maadi"
    expect moved.body == before.replace("giza", "maadi") and omar.get(job).body == moved.body
    expect moved.int_at("sheets_needed") == 5
    expect moved.text_at("volumes.0.needed") == "2,4" and moved.text_at("volumes.1.needed") == "1-3"

    rest = omar.get("{job}/volumes/1/remaining")
    expect rest.header("x-sheets") == "2,4" and sides_in(rest) == "P1 P2 P5 P6"
  })
}

test "a moved job is listed under its new branch alone, and keeps its place among the others" {
  with_server(() => {
    huda = librarian()
    first = interrupted_job(huda)
    book_id = huda.get(first).text_at("book")
    started = start_job(huda, book_id)
    second = job_path(started)

    expect move(huda, first, "maadi").status() == 200
    expect listed(huda, "branch=giza") == [second] and listed(huda, "branch=maadi") == [first]
    expect listed(huda, "book={book_id}") == [second, first]
    expect huda.get(second).body == started.body and started.int_at("sheets_needed") == 7
  })
}

test "only its new branch's limits affect a moved job" {
  with_server(() => {
    huda = librarian()
    job = interrupted_job(huda)
    expect move(huda, job, "maadi").status() == 200
    expect huda.put("/branches/giza", limits_json("single", 1, 30, 20)).status() == 200

    file = huda.get("{job}/volumes/2")
    expect file.header("x-sides") == "double" and sides_in(file) == "V #B OF #B - P7 P8 P9 P10"

    _ = huda.put("/branches/maadi", limits_json("double", 2))
    expect conflict(huda.get("{job}/volumes/2")) == "too_thick"
  })
}

test "a move outlasts a restart, and the job can go back with the work that's been done since" {
  with_server(() => {
    huda = librarian()
    (job, omar) = (interrupted_job(huda), hire(huda, "omar", "operator"))
    expect move(omar, job, "maadi").status() == 200
    kill()
    start([])
    expect omar.get(job).text_at("branch") == "maadi"

    expect omar.post("{job}/volumes/1/reports", `{"embossed":"2,4"}`).status() == 200
    back = move(omar, job, "giza")
    expect back.text_at("branch") == "giza" and back.int_at("sheets_needed") == 3
    expect omar.get("{job}/volumes/1/remaining").status() == 204
    expect omar.delete(job).status() == 403
  })
}

test "a move to the same branch, or one with a mistake, changes nothing" {
  with_server(() => {
    huda = librarian()
    job = interrupted_job(huda)
    before = huda.get(job).body

    stayed = move(huda, job, "giza")
    expect stayed.status() == 200 and stayed.body == before
    expect move(huda, job, each("luxor", "Maadi", "")).status() == 404
    expect move(huda, "/jobs/nothing", "maadi").status() == 404
    for (body, field) in [(`{}`, "branch"), (`{"branch":"maadi","why":"jam"}`, "why")] {
      expect field_at_fault(huda.post("{job}/move", body)) == field
    }

    expect move(anonymous(), job, "maadi").status() == 401
    expect huda.get(job).body == before
  })
}

test "a late repeat of a move doesn't move the job again, even if the first changed nothing" {
  (branch, later) = each(("maadi", "giza"), ("giza", "maadi"))
  with_server(() => {
    huda = librarian()
    (job, keyed) = (interrupted_job(huda), huda.with_header("idempotency-key", "first"))
    first = move(keyed, job, branch)
    expect first.text_at("branch") == branch and move(huda, job, later).status() == 200

    repeat = move(keyed, job, branch)
    expect repeat.status() == 200 and repeat.body == first.body
    expect huda.get(job).text_at("branch") == later
  })
}

test "a job isn't moved to a branch that can't emboss or bind it, but may stay at one" {
  with_server(() => {
    huda = librarian()
    job = interrupted_job(huda)
    before = huda.get(job).body
    for (limits, code) in [
      (limits_json("double", 4, cells: 39), "too_wide"),
      (limits_json("double", 4, lines: 24), "too_long"),
      (limits_json("single", 100), "sides_changed"),
      (limits_json("double", 3), "too_thick"),  // Volume 1 would fit without its title sheet.
      (limits_json("single", 1, 30, 20), "too_wide"),
      (limits_json("single", 1), "sides_changed"),
    ] {
      for branch in ["giza", "maadi"] { _ = huda.put("/branches/{branch}", limits) }
      expect conflict(move(huda, job, "maadi")) == code

      stayed = move(huda, job, "giza")
      expect stayed.status() == 200 and stayed.body == before
    }

    // The old branch's limits don't keep it there.
    _ = huda.put("/branches/maadi", limits_json("double", 4))
    expect move(huda, job, "maadi").status() == 200
  })
}

test "the new branch has to bind the thickest volume, even if that's all embossed" {
  with_server(() => {
    huda = librarian()
    _ = huda.put("/branches/giza", limits_json("single", 5))
    _ = huda.put("/branches/maadi", limits_json("single", 4))
    book_id = add_book(huda, test_book("Miramar", 9, [1, 5]))
    job = job_path(start_job(huda, book_id))
    finished = huda.post("{job}/volumes/2/reports", `{"embossed":"1-"}`)
    expect finished.int_at("sheets") == 5 and finished.text_at("needed") == ""
    expect conflict(move(huda, job, "maadi")) == "too_thick"
  })
}

test "whatever fails, moves and a report that are made at once leave one job with all its work" {
  with_server(() => {
    huda = librarian()
    job = interrupted_job(huda)
    _ = huda.put("/branches/shubra", limits_json("double", 4))
    replies = simulate(() => tasks.map_index(3, i => match i {
      0 => move(huda, job, "maadi")
      1 => huda.post("{job}/volumes/1/reports", `{"embossed":"2"}`)
      else => move(huda, job, "shubra")
    }))

    shown = huda.get(job)
    (branch, needed) = (shown.text_at("branch"), shown.text_at("volumes.0.needed"))
    expect needed == "4" or (needed == "2,4" and replies[1].end is not :status(200))
    expect shown.text_at("volumes.1.needed") == "1-3"
    if replies[0].end is :status(200) or replies[2].end is :status(200) { expect branch != "giza" }
    expect ["giza", "maadi", "shubra"].flat_map(name => listed(huda, "branch={name}")) == [job]
  })
}

test "if a job is moved just as it's removed, it doesn't come back" {
  with_server(() => {
    huda = librarian()
    job = interrupted_job(huda)
    statuses = simulate(only: [], () => {
      tasks.all(() => huda.delete(job).status(), () => move(huda, job, "maadi").status())
    })

    expect statuses == (204, 404) or statuses == (204, 200)
    expect listed(huda, "").is_empty()
  })
}
