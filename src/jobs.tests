import server/scenarios { Reply, power_loss, start }
import ./scenes { book_json, hire, job_json, librarian, limits_json, sample_job, with_server }

with scenarios

// Returns each volume's first page, last page and sheets.
fn volumes_of(job: Reply) -> List<(Int, Int, Int)> {
  List.filled_by(job.int_at("volumes.size"), i => {
    (
      job.int_at("volumes.{i}.first_page"),
      job.int_at("volumes.{i}.last_page"),
      job.int_at("volumes.{i}.sheets"),
    )
  })
}

test "each branch gets volumes for its own limits, and a job keeps those that it began with" {
  with_server(() => {
    huda = librarian()
    (job, omar) = (sample_job(huda), hire(huda, "omar", "operator"))
    book_id = omar.get(job).text_at("book")
    _ = huda.put("/branches/shubra", limits_json("single", 12))
    other = omar.post("/jobs", job_json(book_id, "shubra"))
    expect other.status() == 201 and volumes_of(other) == [(1, 12, 12), (13, 19, 7)]

    _ = huda.put("/branches/giza", limits_json("double", 10))
    power_loss()
    start([])
    expect volumes_of(omar.get(job)) == [(1, 7, 4), (8, 12, 3), (13, 19, 4)]
    expect volumes_of(omar.post("/jobs", job_json(book_id, "giza"))) == [(1, 19, 10)]

    expect omar.get("/jobs?book={book_id}").int_at("jobs.size") == 3
    expect omar.get("/jobs?book=other").int_at("jobs.size") == 0
    expect omar.get("/jobs?branch=shubra").text_at("jobs.0.id") == other.text_at("id")
  })
}

test "a book that's too wide or too long for the branch is refused" {
  with_server(() => {
    huda = librarian()
    book_id = huda.post("/books", book_json("Miramar", 3)).text_at("id")
    for (cells, lines, code) in [(39, 25, "too_wide"), (40, 24, "too_long")] {
      _ = huda.put("/branches/giza", limits_json("double", 4, cells, lines))
      refusal = huda.post("/jobs", job_json(book_id, "giza"))
      expect refusal.status() == 409 and refusal.text_at("error") == code
    }

    expect huda.post("/jobs", job_json(book_id, "luxor")).status() == 404
    expect huda.post("/jobs", job_json("nothing", "giza")).status() == 404
    expect huda.get("/jobs").int_at("jobs.size") == 0
  })
}
