import json
import tasks
import server/scenarios { anonymous, kill, start }
import ./scenes {
  add_book, conflict, field_at_fault, job_path, librarian, limits_json, one_volume, print_page,
  sample_job, sides_in, start_job, test_book, three_volumes, with_server,
}

with scenarios

test "the volumes have every page once, with odd pages on the fronts" {
  with_server(() => {
    huda = librarian()
    job = sample_job(huda, three_volumes)

    kill()
    start([])
    expect sides_in(huda.get("{job}/volumes/1")) == "P1 P2 P3 P4 P5 P6 P7 -"
    expect sides_in(huda.get("{job}/volumes/2")) == "- P8 P9 P10 P11 P12"
    expect sides_in(huda.get("{job}/volumes/3")) == "P13 P14 P15 P16 P17 P18 P19 -"
    for number in ["0", "4", "-1", "-9223372036854775808", "one"] {
      expect huda.get("{job}/volumes/{number}").status() == 404
    }

    expect anonymous().get("{job}/volumes/1").status() == 401
  })
}

test "single-sided volumes put together are the uploaded file, byte for byte" {
  with_server(() => {
    huda = librarian()
    every_cell =
      List.filled_by(95, i => u8(32 + i)).chunks(40).map(line => line.utf8_lossy()).join("\r\n")
    braille = "{every_cell}\u{c}\u{c}  A  \n\nB \u{c}\r\n\u{c}C\r\n\u{c}"

    // This is written out, since a TestBook never leaves out its lists.
    upload = json.object()
      .put("title", "الأيام \"1\"\r\n")
      .object("format", json.object().put("cells_per_line", 40).put("lines_per_page", 3))
      .put("braille", braille)
      .finish()

    _ = huda.put("/branches/giza", limits_json("single", 3))
    book_id = huda.post("/books", upload).text_at("id")
    job = job_path(start_job(huda, book_id))
    files = [1, 2].map(number => huda.get("{job}/volumes/{number}"))
    expect files[0].body + files[1].body == braille
    expect files[1].header("x-sheets") == "1-2" and files[1].header("x-sides") == "single"
    expect files[1].header("content-disposition").contains("%D8%A7%D9%84")
  })
}

test "replacements have the original fronts and backs" {
  with_server(() => {
    huda = librarian()
    job = sample_job(huda, three_volumes)
    expect sides_in(huda.get("{job}/volumes/1/sheets/2")) == "P3 P4"
    expect sides_in(huda.get("{job}/volumes/3/sheets/3-")) == "P17 P18 P19 -"

    unsorted = huda.get("{job}/volumes/2/sheets/3,1,3")
    expect sides_in(unsorted) == "- P8 P11 P12" and unsorted.header("x-sheets") == "1,3"
    for list in ["0", "4", "2-1", "all"] {
      expect huda.get("{job}/volumes/2/sheets/{list}").status() == 400
    }
  })
}

test "a lower binding limit stops a volume that's too thick, but not its replacements" {
  with_server(() => {
    huda = librarian()
    job = sample_job(huda, three_volumes)
    _ = huda.put("/branches/giza", limits_json("double", 3))
    expect conflict(huda.get("{job}/volumes/1")) == "too_thick"
    expect conflict(huda.get("{job}/volumes/1/remaining")) == "too_thick"
    expect sides_in(huda.get("{job}/volumes/1/sheets/4")) == "P7 -"
    expect sides_in(huda.get("{job}/volumes/2")) == "- P8 P9 P10 P11 P12"
  })
}

test "a job's files are refused once the branch can't emboss them" {
  with_server(() => {
    huda = librarian()
    job = sample_job(huda, three_volumes)
    for (limits, code) in [
      (limits_json("double", 4, cells: 39), "too_wide"),
      (limits_json("double", 4, lines: 24), "too_long"),
      (limits_json("single", 100), "sides_changed"),
    ] {
      _ = huda.put("/branches/giza", limits)
      for part in ["", "/remaining", "/sheets/1"] {
        expect conflict(huda.get("{job}/volumes/1{part}")) == code
      }
    }
  })
}

test "a finished volume has nothing remaining, even once the branch embosses other sides" {
  with_server(() => {
    huda = librarian()
    volume = "{sample_job(huda, one_volume)}/volumes/1"
    _ = huda.post("{volume}/reports", `{"embossed":"1-3"}`)
    _ = huda.put("/branches/giza", limits_json("single", 4))
    expect huda.get("{volume}/remaining").status() == 204
    for part in ["", "/sheets/2"] { expect conflict(huda.get(volume + part)) == "sides_changed" }

    _ = huda.post("{volume}/reports", `{"spoiled":"2"}`)
    expect conflict(huda.get("{volume}/remaining")) == "sides_changed"
  })
}

test "a download's name says which part of the book it is" {
  with_server(() => {
    huda = librarian()
    job = sample_job(huda, one_volume)
    passage = "/books/{huda.get(job).text_at("book")}/passage?branch=giza"
    for (path, name) in [
      ("{job}/volumes/1", "Miramar - volume 1.brf"),
      ("{job}/volumes/1/remaining", "Miramar - volume 1 remaining.brf"),
      ("{job}/volumes/1/sheets/2", "Miramar - volume 1 replacements.brf"),
      ("{passage}&from=%D9%A2&to=3", "Miramar - print pages 2 to 3.brf"),
    ] {
      expect huda.get(path).header("content-disposition").contains("filename=\"{name}\"")
    }
  })
}

test "a blank list of sheets gets nothing, unless the branch now embosses other sides" {
  with_server(() => {
    huda = librarian()
    job = sample_job(huda, one_volume)
    passage = "/books/{huda.get(job).text_at("book")}/passage?branch=giza"
    for path in ["{job}/volumes/1/sheets/%20", "{passage}&from=1&sides=double&sheets="] {
      for cells in [40, 39] {
        _ = huda.put("/branches/giza", limits_json("double", 4, cells))
        expect huda.get(path).status() == 204
      }

      _ = huda.put("/branches/giza", limits_json("single", 4))
      expect conflict(huda.get(path)) == "sides_changed"
    }
  })
}

test "a download with several faults is refused for its sides first, and for its paper last" {
  with_server(() => {
    huda = librarian()
    volume = "{sample_job(huda, one_volume)}/volumes/1"
    _ = huda.put("/branches/giza", limits_json("double", 2, 39, 24))
    for (part, code) in [
      ("", "too_thick"),
      ("/remaining", "too_thick"),
      ("/sheets/1", "too_wide"),
    ] {
      expect conflict(huda.get(volume + part)) == code
    }

    expect field_at_fault(huda.get("{volume}/sheets/4")) == "sheets"

    _ = huda.put("/branches/giza", limits_json("single", 2, 39, 24))
    for part in ["", "/remaining", "/sheets/1", "/sheets/4"] {
      expect conflict(huda.get(volume + part)) == "sides_changed"
    }
  })
}

const prefaced_book = test_book("Miramar", 11, print_pages: [
  print_page("v", 1),
  print_page("1", 4, at_top: true),
  print_page("2", 7),
  print_page("3", 10),
])

test "a passage has the braille for its print pages, on the sides that it has in the book" {
  with_server(() => {
    huda = librarian()
    _ = huda.put("/branches/giza", limits_json("double", 1))
    _ = huda.put("/branches/shubra", limits_json("single", 1))
    book = "/books/{add_book(huda, prefaced_book)}"
    expect huda.get(book).text_at("print_pages.0.number") == "v"

    for (query, expected) in [
      ("branch=giza&from=v", "P1 P2 P3 -"),
      ("branch=giza&from=1", "- P4 P5 P6 P7 -"),
      ("branch=giza&from=%D9%A2&to=3", "P7 P8 P9 P10 P11 -"),
      ("branch=giza&from=1&to=2&sheets=3-&sides=double", "P7 P8 P9 P10"),
      ("branch=shubra&from=1", "P4 P5 P6 P7"),
      ("branch=shubra&from=1&sheets=2&sides=single", "P5"),
    ] {
      expect sides_in(huda.get("{book}/passage?{query}")) == expected
    }
  })
}

test "print pages that a title search would count as the same are different" {
  (first, second) =
    each(("أ", "ا"), ("\u{6cc}", "ي"), ("\u{6a9}", "ك"), ("\u{fefb}", "لا"), ("\u{200f}1", "1"))
  listed = [print_page(first, 1, at_top: true), print_page(second, 2, at_top: true)]
  with_server(() => {
    huda = librarian()
    _ = huda.put("/branches/giza", limits_json("double", 3))
    id = add_book(huda, test_book("Miramar", 2, print_pages: listed))
    for (from, expected) in [(first, "P1 -"), (second, "- P2")] {
      expect sides_in(huda.get("/books/{id}/passage?branch=giza&from={from.percent_encode()}"))
        == expected
    }
  })
}

test "a passage's sheets aren't swapped for others when the branch changes sides" {
  with_server(() => {
    huda = librarian()
    _ = huda.put("/branches/giza", limits_json("double", 50))
    id = add_book(huda, prefaced_book)
    second = "/books/{id}/passage?branch=giza&from=1&to=2&sheets=2"
    expect sides_in(huda.get("{second}&sides=double")) == "P5 P6"

    _ = huda.put("/branches/giza", limits_json("single", 50))
    expect conflict(huda.get("{second}&sides=double")) == "sides_changed"

    // Without the sides, there's no telling which sheet was the second.
    expect field_at_fault(huda.get(second)) == "sides"
  })
}

test "a passage is refused if it isn't in the book, or is too wide for the branch" {
  with_server(() => {
    huda = librarian()
    _ = huda.put("/branches/giza", limits_json("double", 50))
    _ = huda.put("/branches/narrow", limits_json("double", 50, cells: 32))
    id = add_book(huda, prefaced_book)
    for (query, status) in [
      ("branch=narrow&from=1", 409),
      ("branch=luxor&from=1", 404),
      ("branch=giza&from=4", 404),
      ("branch=giza&from=1&to=4", 404),
      ("branch=giza&from=2&to=1", 400),
      ("branch=giza&from=1&to=", 400),
      ("branch=giza&from=1&to=2&to=3", 400),
      ("branch=giza&from=1&sheets=4&sides=double", 400),
      ("branch=giza&from=1&sheets=1&sides=", 400),
      ("branch=giza&from=1&sides=single", 409),
      ("branch=giza", 400),
    ] {
      expect huda.get("/books/{id}/passage?{query}").status() == status
    }
  })
}

test "a download is whole or refused if its job and book are removed meanwhile" {
  with_server(() => {
    huda = librarian()
    job = sample_job(huda, three_volumes)
    book = "/books/{huda.get(job).text_at("book")}"
    (file, removals) = simulate(only: [], () => {
      tasks.all(
        () => huda.get("{job}/volumes/2"),
        () => (huda.delete(job).status(), huda.delete(book).status()),
      )
    })

    expect removals == (204, 204)
    if file.status() != 404 { expect sides_in(file) == "- P8 P9 P10 P11 P12" }
  })
}

test "a title or a print page's number can't spoil a download's headers" {
  odd = each("a\r\nx-sheets: 9", "\u{0}\u{7f}", "../\\\";%", "\u{202e}ب")
  with_server(() => {
    huda = librarian()
    _ = huda.put("/branches/giza", limits_json("double", 1))
    listed = [print_page(odd, 1)]
    id = add_book(huda, test_book("{odd}{"📖".repeat(280)}", 2, print_pages: listed))
    file = huda.get("/books/{id}/passage?branch=giza&from={odd.percent_encode()}")
    expect sides_in(file) == "P1 P2" and file.header("x-sheets") == "1"
  })
}
