// No download or change is carried out with an option ignored.
import server/scenarios { anonymous }
import ./scenes {
  job_json, librarian, limits_json, sides_in, six_page_job, unknown_name, with_server,
}

with scenarios

test "a report with a spoiled sheet in its query is refused, so the sheet isn't lost" {
  with_server(() => {
    huda = librarian()
    job = six_page_job(huda)
    reports = "{job}/volumes/1/reports"
    expect unknown_name(huda.post("{reports}?spoiled=2", `{"embossed":"1-3"}`)) == "spoiled"
    expect huda.get(job).text_at("volumes.0.needed") == "1-3"
    expect anonymous().post("{reports}?spoiled=2", `{"embossed":"1-3"}`).status() == 401

    expect huda.post(reports, `{"embossed":"1-3","spoiled":"2"}`).status() == 200
    expect sides_in(huda.get("{job}/volumes/1/remaining")) == "P3 P4"
  })
}

test "a job or a branch isn't changed by a request with a query" {
  with_server(() => {
    huda = librarian()
    job = six_page_job(huda)
    expect unknown_name(huda.delete("{job}?volume=2")) == "volume"
    expect huda.get(job).status() == 200

    expect unknown_name(huda.put("/branches/giza?max_sheets=2", limits_json("double", 9)))
      == "max_sheets"
    expect huda.get("/branches").int_at("branches.0.limits.max_sheets") == 4

    another = job_json(huda.get(job).text_at("book"), "giza")
    expect unknown_name(huda.post("/jobs?copies=2", another)) == "copies"
    expect huda.get("/jobs?sort=old").int_at("jobs.size") == 1
  })
}
