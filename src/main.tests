// Tests of the whole library. Those of one group of routes are beside its module.
import json
import server/access_test { Customer }
import server/request_search
import server/scenarios { Reply, TestClient }
import ./paper { Sides }
import ./scenes {
  add_book, hire, job_path, librarian, limits_json, logged_in, person_json, print_page, sample_job,
  set_title, sides_in, start_job, test_book, three_volumes, usual_title, with_server,
}
import ./sheet_list

with scenarios

type BookSize = Int where 1 <= it <= 40
type Binding = Int where 1 <= it <= 12

// An embosser stops after this many of a file's sheets, and spoils those that are marked.
data Interruption { after: Binding, is_spoiled: List<Bool> }

// Embosses a file into `stack`, which has the good sheets by number, and returns the report.
fn emboss(file: Reply, sides: Sides, stop: Interruption, edit stack: Map<Int, List<Text>>) -> Text {
  numbers = sheet_list.parse(file.header("x-sheets"), 12)
  sheets_sent =
    sides_in(file).split(' ').map(side => "{side}").chunks(sides.per_sheet).map(sheet => copy sheet)
  expect sheets_sent.size == numbers.size

  var spoiled = List<Int>()
  embossed = numbers.first_items(stop.after)
  for at, number in embossed {
    expect not stack.has(number)  // No good sheet is sent again.
    if stop.is_spoiled.get(at) == true {
      spoiled.push(number)
    } else {
      stack[number] = sheets_sent[at]
    }
  }

  json.object()
    .put("embossed", sheet_list.text(embossed))
    .put("spoiled", sheet_list.text(spoiled))
    .finish()
}

test "however the embosser is interrupted, the bound sheets are the book" (
  page_count: BookSize,
  marks: List<BookSize>,
  sides: Sides,
  max_sheets: Binding,
  interruptions: List<Interruption>,
) {
  set_time_limit(2m)
  with_server(() => {
    huda = librarian()
    chapters = marks.map(page => Int(page)).filter(page => page <= page_count).sorted()
    _ = huda.put("/branches/giza", limits_json(sides.name, max_sheets))
    book_id = add_book(huda, test_book("Miramar", page_count, chapters))
    job = start_job(huda, book_id)

    var stops = interruptions.first_items(8).reversed(), pages_read = 0
    for number in 1..=job.int_at("volumes.size") {
      volume = "{job_path(job)}/volumes/{number}"
      var stack = Map<Int, List<Text>>()
      loop {
        file = huda.get("{volume}/remaining")
        if file.status() == 204 { break }
        stop = stops.pop() else Interruption { after: 12, is_spoiled: [] }
        expect huda.post("{volume}/reports", emboss(file, sides, stop, edit stack)).status() == 200
      }

      expect 1 <= stack.size <= max_sheets
      for sheet in 1..=stack.size {
        for side, braille in stack.get(sheet) else panic("a sheet is missing") {
          if braille == "-" { continue }
          expect braille == "P{pages_read + 1}" and side == pages_read % sides.per_sheet
          pages_read += 1
        }
      }
    }

    expect pages_read == page_count
  })
}

// The next two tests find each route by themselves. This sends those that they can't guess.
fn set_up_staff(name: Str) -> Customer {
  huda = librarian()
  (transcriber, operator) =
    (hire(huda, "{name}-t", "transcriber"), hire(huda, "{name}-o", "operator"))
  leaver_id = huda.post("/staff", person_json("{name}-l", "librarian")).text_at("id")
  leaver = logged_in("{name}-l")
  expect huda.delete("/staff/{leaver_id}").status() == 204

  job = sample_job(huda, three_volumes)
  _ = operator.post("{job}/volumes/1/reports", `{"embossed":"1-2","spoiled":"1"}`)
  for part in ["", "/remaining", "/sheets/1"] { _ = operator.get("{job}/volumes/1{part}") }

  _ = huda.put("/branches/maadi", limits_json("double", 6))
  _ = operator.post("{job}/move", `{"branch":"maadi"}`)

  print_pages = [print_page("1", 1), print_page("2", 2)]
  book_id = add_book(transcriber, test_book(name, 3, [2], print_pages))

  _ = set_title(transcriber, book_id, usual_title, [("2", "II")])

  // The access test notes that `sheets` never worked, since it tries that without `sides`.
  passage = "/books/{book_id}/passage?branch=giza&from=1&to=2"
  for more in ["", "&sides=double", "&sheets=1&sides=double"] { _ = operator.get(passage + more) }

  Customer {
    people: [huda, transcriber, operator],
    refused: [
      (operator, "POST PUT DELETE /books/*"),
      (operator, "/staff/*"),
      (operator, "PUT /branches/*"),
      (transcriber, "/staff/*"),
      (transcriber, "PUT /branches/*"),
      (leaver, "/* except /login /healthz"),
    ],
  }
}

// The staff share everything, so this is about roles, strangers and people who have left.
test "each route refuses those who may not use it" {
  set_time_limit(5m)
  access_test.run(with_server, set_up_staff, [:shared("/*")])
}

test "no sequence of requests breaks a rule or gets a 500" (seed: request_search.Seed) {
  request_search.run(with_server, seed, set_up_staff)
}
