import tasks
import server/scenarios { Reply, TestClient, power_loss, start }
import ./scenes {
  add_book, ayam, conflict, hire, job_path, librarian, limits_json, one_volume, print_page,
  sample_job, sides_in, start_job, test_book, three_volumes, two_volumes, volumes_of, with_server,
}
import ./sheet_list

with scenarios

test "each branch gets volumes for its own limits, and a job keeps those that it began with" {
  with_server(() => {
    huda = librarian()
    (job, omar) = (sample_job(huda, three_volumes), hire(huda, "omar", "operator"))
    book_id = omar.get(job).text_at("book")
    _ = huda.put("/branches/shubra", limits_json("single", 12))
    other = start_job(omar, book_id, "shubra")
    expect other.status() == 201 and volumes_of(other) == [(1, 12, 12), (13, 19, 7)]

    _ = huda.put("/branches/giza", limits_json("double", 10))
    power_loss()
    start([])
    expect volumes_of(omar.get(job)) == [(1, 7, 4), (8, 12, 3), (13, 19, 4)]
    expect volumes_of(start_job(omar, book_id)) == [(1, 19, 10)]

    expect omar.get("/jobs?book={book_id}").int_at("jobs.size") == 3
    expect omar.get("/jobs?book=other").int_at("jobs.size") == 0
    expect omar.get("/jobs?branch=shubra").text_at("jobs.0.id") == other.text_at("id")
  })
}

test "each volume gives the print pages and chapters for its spine's label" {
  with_server(() => {
    huda = librarian()
    _ = huda.put("/branches/giza", limits_json("double", 3))
    started = start_job(huda, add_book(huda, ayam()))
    expect huda.get(job_path(started)).body == started.body
    expect volumes_of(started) == [(1, 6, 3), (7, 10, 2)]
    for i, (from, to, chapters) in [("1", "2", `["One"]`), ("٣", "10", `["Two"]`)] {
      expect started.text_at("volumes.{i}.print_from") == from
      expect started.text_at("volumes.{i}.print_to") == to
      expect started.json_at("volumes.{i}.chapters") == chapters
    }
  })
}

test "a volume may have no print pages, and any number of chapters" {
  with_server(() => {
    huda = librarian()
    _ = huda.put("/branches/giza", limits_json("single", 2))
    upload = test_book("Miramar", 6, [3, 3, 4], [print_page(" Xii", 4)])
    job = start_job(huda, add_book(huda, upload))
    for i, (number, chapters) in [("null", 0), (`" Xii"`, 3), (`" Xii"`, 0)] {
      expect job.json_at("volumes.{i}.print_from") == number
      expect job.json_at("volumes.{i}.print_to") == number
      expect job.int_at("volumes.{i}.chapters.size") == chapters
    }
  })
}

test "a book that's too wide or too long for the branch is refused" {
  with_server(() => {
    huda = librarian()
    book_id = add_book(huda, test_book("Miramar", 3))
    for (cells, lines, code) in [(39, 25, "too_wide"), (40, 24, "too_long")] {
      _ = huda.put("/branches/giza", limits_json("double", 4, cells, lines))
      expect conflict(start_job(huda, book_id)) == code
    }

    expect start_job(huda, book_id, "luxor").status() == 404
    expect start_job(huda, "nothing").status() == 404
    expect huda.get("/jobs").int_at("jobs.size") == 0
  })
}

test "an interrupted embosser gets exactly the sheets that it still needs" {
  with_server(() => {
    huda = librarian()
    (job, omar) = (sample_job(huda, three_volumes), hire(huda, "omar", "operator"))
    volume = "{job}/volumes/3"
    expect omar.get("{volume}/remaining").body == omar.get(volume).body

    // The power fails after three sheets, and the second is torn.
    reported = omar.post("{volume}/reports", `{"embossed":"1-3","spoiled":"2"}`)
    expect reported.text_at("needed") == "2,4"
    power_loss()
    start([])

    rest = huda.get("{volume}/remaining")
    expect sides_in(rest) == "P15 P16 P19 -" and rest.header("x-sheets") == "2,4"
    expect huda.get(job).int_at("sheets_needed") == 9
    expect huda.get(job).text_at("volumes.0.needed") == "1-4"

    _ = huda.post("{volume}/reports", `{"embossed":"2,4"}`)
    expect omar.get("{volume}/remaining").status() == 204

    _ = omar.post("{volume}/reports", `{"spoiled":"1"}`)
    expect sides_in(omar.get("{volume}/remaining")) == "P13 P14"
  })
}

test "a report with a mistake changes nothing" {
  with_server(() => {
    huda = librarian()
    job = sample_job(huda, three_volumes)
    for body in [`{"embossed":"1-5"}`, `{"embossed":"1","spoiled":"0"}`, `{"embosed":"1"}`] {
      expect huda.post("{job}/volumes/1/reports", body).status() == 400
    }

    expect huda.post("{job}/volumes/4/reports", `{"embossed":"1"}`).status() == 404
    expect huda.get(job).int_at("sheets_needed") == 11
  })
}

test "a late repeat of a report doesn't hide a sheet that has been spoiled since" {
  with_server(() => {
    huda = librarian()
    volume = "{sample_job(huda, three_volumes)}/volumes/1"
    keyed = huda.with_header("idempotency-key", "first")
    _ = keyed.post("{volume}/reports", `{"embossed":"1-4"}`)
    _ = huda.post("{volume}/reports", `{"spoiled":"2"}`)
    expect keyed.post("{volume}/reports", `{"embossed":"1-4"}`).status() == 200
    expect sides_in(huda.get("{volume}/remaining")) == "P3 P4"
  })
}

test "a report's key belongs to one person, so a colleague's repeat runs again" {
  with_server(() => {
    huda = librarian()
    (job, omar) = (sample_job(huda, one_volume), hire(huda, "omar", "operator"))
    (reports, all_three) = ("{job}/volumes/1/reports", `{"embossed":"1-3"}`)
    _ = huda.with_header("idempotency-key", "first").post(reports, all_three)
    _ = huda.post(reports, `{"spoiled":"2"}`)
    for (person, needed) in [(huda, "2"), (omar, "")] {
      expect person.with_header("idempotency-key", "first").post(reports, all_three).status() == 200
      expect huda.get(job).text_at("volumes.0.needed") == needed
    }
  })
}

fn report_sheet(client: TestClient, job: Str, sheet: Int) -> Reply {
  client.post("{job}/volumes/1/reports", json.object().put("embossed", "{sheet}").finish())
}

test "whatever fails, reports that are made at once are all kept if they're acknowledged" {
  with_server(() => {
    huda = librarian()
    job = sample_job(huda, three_volumes)
    replies = simulate(() => tasks.map_index(3, i => report_sheet(huda, job, i + 1)))

    needed = sheet_list.parse(huda.get(job).text_at("volumes.0.needed"), 4)
    expect needed.has(4)
    for i, reply in replies {
      if reply.end is :status(200) { expect not needed.has(i + 1) }
    }
  })
}

test "only a librarian removes a job that has an embossed sheet" {
  with_server(() => {
    huda = librarian()
    (tarek, omar) = (hire(huda, "tarek", "transcriber"), hire(huda, "omar", "operator"))
    job = sample_job(huda, two_volumes)
    _ = omar.post("{job}/volumes/2/reports", `{"embossed":"1"}`)
    reported = omar.get(job).body

    expect omar.delete(job).status() == 403 and tarek.delete(job).status() == 403
    expect omar.get(job).body == reported
    expect sides_in(omar.get("{job}/volumes/2/sheets/1")) == "P7 P8"
    expect huda.delete(job).status() == 204 and omar.delete(job).status() == 404
  })
}

test "an operator removes a job that needs all of its sheets" {
  with_server(() => {
    huda = librarian()
    (downloaded, spoiled) = (sample_job(huda, two_volumes), sample_job(huda, two_volumes))
    omar = hire(huda, "omar", "operator")
    expect omar.get("{downloaded}/volumes/1").status() == 200
    expect omar.delete(downloaded).status() == 204

    expect omar.post("{spoiled}/volumes/1/reports", `{"embossed":"1"}`).text_at("needed") == "2-3"
    expect omar.post("{spoiled}/volumes/1/reports", `{"spoiled":"1"}`).text_at("needed") == "1-3"
    expect omar.delete(spoiled).status() == 204
  })
}

test "if an operator removes a job just as a sheet is reported, only one of the two happens" {
  with_server(() => {
    huda = librarian()
    (job, omar) = (sample_job(huda, two_volumes), hire(huda, "omar", "operator"))
    statuses = simulate(only: [], () => {
      tasks.all(() => omar.delete(job).status(), () => report_sheet(huda, job, 1).status())
    })

    expect statuses == (204, 404) or statuses == (403, 200)
  })
}
