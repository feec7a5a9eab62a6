// No download or change is carried out with an option ignored.
import json
import sim
import server/scenarios { Reply, TestClient, anonymous }
import ./scenes {
  add_book, ayam, field_at_fault, hire, job_json, librarian, limits_json, one_volume, person_json,
  sample_job, set_title, sides_in, test_book, try_log_in, two_volumes, unknown_name, with_server,
}

with scenarios

test "a passage refuses a query name that it doesn't take" {
  with_server(() => {
    huda = librarian()
    passage = "/books/{huda.get(sample_job(huda, two_volumes)).text_at("book")}/passage?branch=giza"
    for (query, name) in [
      ("from=2&too=6", "too"),
      ("from=2&To=6", "To"),
      ("from=2&to=6&sheet=2&sides=double", "sheet"),
      ("form=2", "form"),  // The misspelling is named, and not the `from` that's missing.
    ] {
      expect unknown_name(huda.get("{passage}&{query}")) == name
    }

    for query in ["from=2&to=6", "from=2&&t%6F=6&"] {
      expect sides_in(huda.get("{passage}&{query}")) == "- P2 P3 P4 P5 P6"
    }
  })
}

test "a job's downloads refuse every query name" {
  with_server(() => {
    huda = librarian()
    volume = "{sample_job(huda, two_volumes)}/volumes/1"
    expect unknown_name(huda.get("{volume}?sheets=2")) == "sheets"
    expect unknown_name(huda.get("{volume}/remaining?sheets")) == "sheets"
    expect unknown_name(huda.get("{volume}/sheets/2?sides=single")) == "sides"
    expect sides_in(huda.get("{volume}?")) == "P1 P2 P3 P4 P5 P6"

    // Lists ignore one.
    expect huda.get("/books?too=6").status() == 200 and huda.get("/jobs?too=6").status() == 200

    // It's refused even if there's nothing left to send.
    expect huda.post("{volume}/reports", `{"embossed":"1-3"}`).status() == 200
    expect unknown_name(huda.get("{volume}/remaining?sheets=2")) == "sheets"
  })
}

// Names that another download, a path or a list takes, or that only differ from one in case.
const near_misses: List<Text> = ["branch", "from", "to", "sides", "SIDES", "id", "list", "limit"]

type Name = Text where 1 <= it.size <= 40
data Option { name: Name, value: Name? }

test "a download with any name that it doesn't take is refused, wherever that comes" (
  drawn: Option,
) {
  with_server(() => {
    huda = librarian()
    job = sample_job(huda, two_volumes)
    passage_query = ["branch=giza", "from=2", "to=6", "sheets=2", "sides=double"]
    for (path, query) in [
      ("/books/{huda.get(job).text_at("book")}/passage", passage_query[..]),
      ("{job}/volumes/1", passage_query[..0]),
      ("{job}/volumes/1/remaining", passage_query[..0]),
      ("{job}/volumes/1/sheets/2", passage_query[..0]),
    ] {
      expect huda.get("{path}?{query.join("&")}").status() == 200

      for name in near_misses[..] + [drawn.name] {
        if query.any(pair => pair.cut('=').0 == name) { continue }

        value = if drawn.value is some(text) { "={text.percent_encode()}" } else { "" }
        var pairs = query.map(pair => "{pair}")
        pairs.insert(Sim.below(pairs.size + 1), name.percent_encode() + value)
        expect unknown_name(huda.get("{path}?{pairs.join("&")}")) == name
      }
    }
  })
}

test "a report with a spoiled sheet in its query is refused, so the sheet isn't lost" {
  with_server(() => {
    huda = librarian()
    job = sample_job(huda, one_volume)
    reports = "{job}/volumes/1/reports"
    expect unknown_name(huda.post("{reports}?spoiled=2", `{"embossed":"1-3"}`)) == "spoiled"
    expect huda.get(job).text_at("volumes.0.needed") == "1-3"
    expect anonymous().post("{reports}?spoiled=2", `{"embossed":"1-3"}`).status() == 401

    expect huda.post(reports, `{"embossed":"1-3","spoiled":"2"}`).status() == 200
    expect sides_in(huda.get("{job}/volumes/1/remaining")) == "P3 P4"
  })
}

test "a job or a branch isn't changed by a request with a query" {
  with_server(() => {
    huda = librarian()
    job = sample_job(huda, one_volume)
    expect unknown_name(huda.delete("{job}?volume=2")) == "volume"
    expect huda.get(job).status() == 200

    expect unknown_name(huda.put("/branches/giza?max_sheets=2", limits_json("double", 9)))
      == "max_sheets"
    expect huda.get("/branches").int_at("branches.0.limits.max_sheets") == 4

    another = job_json(huda.get(job).text_at("book"), "giza")
    expect unknown_name(huda.post("/jobs?copies=2", another)) == "copies"
    expect huda.get("/jobs?sort=old").int_at("jobs.size") == 1
  })
}

// A request that succeeds as it is.
data Change { method: Text, path: Text, body: Text = "" }

// Returns one for each route that changes a book, a branch or a job, to be sent in this order.
fn every_change(by: TestClient) -> List<Change> {
  job = sample_job(by, one_volume)
  book_id = by.get(job).text_at("book")
  _ = set_title(by, book_id, "T")
  [
    Change { method: "PUT", path: "/branches/maadi", body: limits_json("double", 9) },
    Change { method: "POST", path: "{job}/volumes/1/reports", body: `{"embossed":"1"}` },
    Change { method: "POST", path: "{job}/move", body: `{"branch":"maadi"}` },
    Change { method: "DELETE", path: job },
    Change { method: "PUT", path: "/books/{book_id}/title-pages", body: `{"braille":"U"}` },
    Change { method: "DELETE", path: "/books/{book_id}/title-pages" },
    Change {
      method: "POST",
      path: "/books",
      body: json.encode(test_book("Adrift on the Nile", 1)),
    },
    Change { method: "DELETE", path: "/books/{book_id}" },
    Change { method: "POST", path: "/jobs", body: job_json(add_book(by, ayam()), "giza") },
  ]
}

// What the library shows of its branches, books and jobs.
fn snapshot(client: TestClient) -> List<Text> {
  first_book = "/books/{client.get("/books").text_at("books.0.id")}"
  ["/branches", "/books", "/jobs", first_book].map(path => client.get(path).body)
}

test "a change with any query name is refused for the first, whatever its body" (
  name: Name,
  value: Name?,
) {
  set_time_limit(2m)
  query = name.percent_encode() + if value is some(text) { "={text.percent_encode()}" } else { "" }
  with_server(() => {
    huda = librarian()
    for change in every_change(huda) {
      (method, path, earlier) = (change.method, change.path, snapshot(huda))
      for body in [change.body[..], "", `{"other":1}`] {
        expect unknown_name(huda.call(method, "{path}?{query}", body)) == name
      }

      expect unknown_name(huda.call(method, "{path}?&{query}&id=1", change.body)) == name
      expect anonymous().call(method, "{path}?{query}", change.body).status() == 401
      expect snapshot(huda) == earlier

      expect huda.call(method, "{path}?", change.body).status() is 200 | 201 | 204
      expect snapshot(huda) != earlier
    }
  })
}

test "lookups and accounts ignore a query name or a body that they don't take" {
  with_server(() => {
    huda = librarian()
    job = sample_job(huda, one_volume)
    book = "/books/{huda.get(job).text_at("book")}"
    for path in ["/branches", "/books", book[..], "/jobs", job[..], "/staff"] {
      expect huda.call("GET", "{path}?x=1", "y=2", :form).body == huda.get(path).body
    }

    omar = huda.post("/staff?x=1", person_json("omar", "operator")).text_at("id")
    expect huda.call("DELETE", "/staff/{omar}?x=1", "y=2", :form).status() == 204
  })
}

test "a download or a removal with its options in a body is refused" {
  with_server(() => {
    huda = librarian()
    job = sample_job(huda, one_volume)
    passage = "/books/{huda.get(job).text_at("book")}/passage?branch=giza&from=1"
    expect field_at_fault(huda.call("GET", passage, "to=6", :form)) == "body"

    volume = "{job}/volumes/1"
    for part in ["", "/remaining", "/sheets/1"] {
      expect field_at_fault(huda.call("GET", volume + part, `{"sheets":"2"}`)) == "body"
    }

    expect field_at_fault(huda.call("DELETE", job, `{"volume":2}`)) == "body"
    expect huda.get(job).status() == 200

    expect unknown_name(huda.call("GET", "{volume}?x=1", `{"sheets":"2"}`)) == "x"
    expect sides_in(huda.with_header("content-length", "0").get(volume)) == "P1 P2 P3 P4 P5 P6"
  })
}

// Such a body doesn't say beforehand whether it has any bytes.
fn send_in_chunks(token: Str, method: Str, path: Str, chunks: Str) -> Reply {
  headers = "host: 127.0.0.1\r\nauthorization: Bearer {token}\r\ntransfer-encoding: chunked\r\n"
  scenarios.write("raw", "{method} {path} HTTP/1.1\r\n{headers}\r\n{chunks}0\r\n\r\n", 1s)[0]
}

type Bytes = List<u8> where 1 <= it.size <= 100

test "a download or a removal is refused with any body that has a byte" (drawn: Bytes) {
  set_time_limit(2m)
  with_server(() => {
    huda = librarian()
    token = try_log_in("huda", "huda password").text_at("token")
    changes = every_change(huda)
    first_job = huda.get("/jobs")
    volume = "/jobs/{first_job.text_at("jobs.0.id")}/volumes/1"
    passage = "/books/{first_job.text_at("jobs.0.book")}/passage?branch=giza&from=1"
    requests = [volume, "{volume}/remaining", "{volume}/sheets/1", passage].map(
      path => ("GET", "{path}")
    ) + changes.filter(change => change.body.is_empty()).map(change => ("DELETE", change.path))

    for (method, path) in requests {
      earlier = snapshot(huda)
      expect field_at_fault(huda.call_with_bytes(method, path, drawn)) == "body"
      expect anonymous().call_with_bytes(method, path, drawn).status() == 401
      for body in [" ", "\{}", "null"] {
        expect field_at_fault(huda.call(method, path, body)) == "body"
      }

      with_name = path + if path.has('?') { "&x" } else { "?x" }
      expect unknown_name(huda.call_with_bytes(method, with_name, drawn)) == "x"
      expect snapshot(huda) == earlier

      expect field_at_fault(send_in_chunks(token, method, path, "1\r\nx\r\n")) == "body"
      expect send_in_chunks(token, method, path, "").status() is 200 | 204
    }
  })
}

test "a passage's body is said before an option that's missing from its query" {
  with_server(() => {
    huda = librarian()
    passage = "/books/{huda.get(sample_job(huda, one_volume)).text_at("book")}/passage"
    expect field_at_fault(huda.call("GET", passage, "branch=giza&from=1", :form)) == "body"
  })
}

test "options are checked after the caller's role and the body's size, and before any lookup" {
  with_server(() => {
    huda = librarian()
    (job, omar) = (sample_job(huda, one_volume), hire(huda, "omar", "operator"))
    expect omar.delete("/books/{huda.get(job).text_at("book")}?x=1").status() == 403
    expect unknown_name(huda.delete("/jobs/nothing?x=1")) == "x"
    expect field_at_fault(huda.call("DELETE", "/jobs/nothing", "\{}")) == "body"

    volume = "{job}/volumes/1"
    expect field_at_fault(huda.call("GET", volume, "x".repeat(65_536))) == "body"
    expect huda.call("GET", volume, "x".repeat(65_537)).status() == 413
  })
}
