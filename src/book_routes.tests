import tasks
import server/scenarios { Reply, TestClient, anonymous, power_loss, start }
import ./scenes {
  TestBook, TestFormat, add_book, ayam, conflict, field_at_fault, hire, job_path, librarian,
  limits_json, post_book, print_page, sample_job, set_title, sides_in, start_job, test_book,
  three_volumes, usual_title, with_server,
}

with scenarios

test "a transcriber's book outlasts a power failure, and all staff can look it up" {
  with_server(() => {
    huda = librarian()
    (tarek, omar) = (hire(huda, "tarek", "transcriber"), hire(huda, "omar", "operator"))
    id = add_book(tarek, test_book("الأيام", 7, [1, 4]))

    power_loss()
    start([])
    found = omar.get("/books/{id}")
    expect found.text_at("title") == "الأيام" and found.int_at("pages") == 7
    expect found.int_at("chapters.1.page") == 4
    expect post_book(omar, test_book("Mine", 1)).status() == 403
    expect anonymous().get("/books/{id}").status() == 401
    expect omar.get("/books/nothing").status() == 404
  })
}

test "the catalog is searched by title, and comes in parts" {
  with_server(() => {
    huda = librarian()
    for title in ["Palace Walk", "Sugar Street", "Palace of Desire"] {
      _ = add_book(huda, test_book(title, 1))
    }

    first = huda.get("/books?title=palace&limit=1")
    expect first.int_at("books.size") == 1 and first.text_at("books.0.title") == "Palace Walk"
    second = huda.get("/books?title=palace&from={first.text_at("next")}")
    expect second.int_at("books.size") == 1
      and second.text_at("books.0.title") == "Palace of Desire"
  })
}

test "a title is found whether its hamza or accent was typed as one character or two" {
  (joined, apart) = each(("ال\u{623}يام", "ال\u{627}\u{654}يام"), ("Caf\u{e9}", "cafe\u{301}"))
  with_server(() => {
    huda = librarian()
    for title in [joined, apart, "Miramar"] { _ = add_book(huda, test_book(title, 1)) }
    for typed in [joined, apart] {
      expect huda.get("/books?title={typed.percent_encode()}").int_at("books.size") == 2
    }
  })
}

fn titles_found(client: TestClient, words: Str) -> List<Text> {
  found = client.get("/books?title={words.percent_encode()}")
  List.filled_by(found.int_at("books.size"), i => found.text_at("books.{i}.title"))
}

test "a title is found as people in Cairo type it, and is shown as it was uploaded" {
  searches = [
    ("الأيام", "الايام"),
    ("ألف ليلة وليلة", "الف ليله"),
    ("حديث عيسى بن هشام", "عيسي"),
    ("القرآن الكريم", "القران"),
    ("كَلِيلَة ودِمْنَة", "كليلة"),
    ("الصف ٣", "الصف 3"),
  ]

  with_server(() => {
    huda = librarian()
    for (title, _) in searches { _ = add_book(huda, test_book(title, 1)) }
    for (title, words) in searches { expect titles_found(huda, words) == [title] }
  })
}

test "a search ignores marks and tatweels, but not a hamza by itself" {
  (poetry, sky) = ("في الشعر الجاهلي", "سماء")
  with_server(() => {
    huda = librarian()
    for title in [poetry, sky] { _ = add_book(huda, test_book(title, 1)) }
    for words in ["فى الشعر", "الشـــعر"] { expect titles_found(huda, words) == [poetry] }
    expect titles_found(huda, "سماا").is_empty() and titles_found(huda, "ء") == [sky]

    // Nor do they hide the spaces around the words.
    expect titles_found(huda, "\u{640} {sky} \u{64b}") == [sky]
    for words in ["\u{640}", "\u{64e}\u{654}\u{670}", "\u{640} \u{640}"] {
      expect titles_found(huda, words) == [poetry, sky]
    }
  })
}

test "a search finds a title that looks the same" {
  (islam, kalila) = ("الإسلام في مصر", "كليلة ودمنة")
  with_server(() => {
    huda = librarian()
    for title in ["Miramar", islam, kalila] { _ = add_book(huda, test_book(title, 1)) }
    for words in ["الإس\u{fefb}م", "ف\u{6cc} مصر", "\u{200f}مصر", "\u{202b}مصر\u{202c}"] {
      expect titles_found(huda, words) == [islam]
    }

    expect titles_found(huda, "\u{6a9}ليلة") == [kalila]
    expect titles_found(huda, "\u{200f}") == ["Miramar", islam, kalila]
  })
}

test "a title with look-alike characters is found by the usual ones, and shown as it was uploaded" {
  title = "\u{200f}\u{fef7}مين \u{6a9}ريم"
  with_server(() => {
    huda = librarian()
    _ = add_book(huda, test_book(title, 1))
    for words in ["لامين", "أمين", "كريم"] { expect titles_found(huda, words) == [title] }
    expect titles_found(huda, "كرم").is_empty()
  })
}

// A book of three pages, whose print page 1 starts on the second and is followed by this one.
fn with_print_page(number: Str, page: Int) -> TestBook {
  test_book("Miramar", 3, print_pages: [print_page("1", 2), print_page(number, page)])
}

test "a faulty upload is refused, with the place of the fault" {
  with_server(() => {
    huda = librarian()
    (wide, long) = ("A".repeat(41), "A\n".repeat(26))
    for (faulty, field, why) in [
      (
        TestBook { braille: "A\u{c}{wide}\u{c}C" },
        "braille",
        "page 2, line 1 has more than 40 cells",
      ),
      (TestBook { braille: "A\u{c}B\u{c}{long}" }, "braille", "page 3 has more than 25 lines"),
      (TestBook { braille: "\u{1b}\u{c}B\u{c}C" }, "braille", "page 1, line 1 has something"),
      (test_book("Miramar", 0), "braille", "has no pages"),
      (test_book(" ", 3), "title", "must have 1 to 300 characters"),
      (test_book("Miramar", 3, [1, 4]), "chapters[1].page", "is past the last page"),
      (test_book("Miramar", 3, [2, 1]), "chapters[1].page", "is out of order"),
      (with_print_page("2", 4), "print_pages[1].page", "is past the last page"),
      (with_print_page("2", 1), "print_pages[1].page", "is out of order"),
      (with_print_page("١", 3), "print_pages[1].number", "is listed twice"),
    ] {
      reply = post_book(huda, faulty)
      expect field_at_fault(reply) == field and reply.contains(why)
    }

    expect huda.get("/books").int_at("books.size") == 0
  })
}

// Starts a job at giza, and returns the path of its first volume.
fn first_volume(client: TestClient, book_id: Str) -> Text {
  "{job_path(start_job(client, book_id))}/volumes/1"
}

test "braille that begins with a form feed is refused, and told how to have a blank page" {
  with_server(() => {
    huda = librarian()
    id = add_book(huda, ayam())
    for refusal in [
      post_book(huda, TestBook { braille: "\u{c}P1\r\n\u{c}P2\r\n\u{c}" }),
      set_title(huda, id, "\u{c}T\r\n\u{c}"),
    ] {
      expect field_at_fault(refusal) == "braille"
      expect refusal.contains("remove it") and refusal.contains("put an empty line before it")
    }

    expect huda.get("/books").int_at("books.size") == 1
    expect huda.get("/books/{id}").json_at("title_pages") == "null"

    expect post_book(huda, TestBook { braille: "\r\n\u{c}P2\r\n\u{c}" }).int_at("pages") == 2
    expect post_book(huda, TestBook { braille: "P1\r\n\u{c}\u{c}P3\r\n\u{c}" }).int_at("pages") == 3
  })
}

test "spaces after the last form feed aren't a page, and all other spaces are kept" {
  with_server(() => {
    huda = librarian()
    _ = huda.put("/branches/giza", limits_json("double", 4))
    for (braille, page_count, sent) in [
      ("P1\r\n\u{c}P2\r\n\u{c} ", 2, "P1\r\n\u{c}P2\r\n\u{c}"),
      ("P1\r\n\u{c} \r\n \u{1a}", 1, "P1\r\n\u{c}\r\n\u{c}"),
      ("P1\r\n\u{c} \u{c}", 2, "P1\r\n\u{c} \u{c}"),
      ("P1\r\n\u{c}  P2", 2, "P1\r\n\u{c}  P2\u{c}"),
      (" ", 1, " \u{c}\r\n\u{c}"),
    ] {
      book = post_book(huda, TestBook { braille })
      expect book.int_at("pages") == page_count
      expect huda.get(first_volume(huda, book.text_at("id"))).body == sent
    }

    id = add_book(huda, ayam())
    expect set_title(huda, id, "T\r\n\u{c} ").status() == 200
    expect huda.get("{first_volume(huda, id)}/sheets/1").body == "T\r\n\u{c}\r\n\u{c}"
  })
}

fn upload_once(client: TestClient, i: Int) -> Reply {
  post_book(client.with_header("idempotency-key", "key-{i}"), test_book("Book {i}", 3, [2]))
}

test "whatever fails, an acknowledged book is kept, and a retry doesn't save it twice" {
  with_server(() => {
    huda = librarian()
    replies = simulate(() => tasks.map_index(2, i => upload_once(huda, i)))
    for reply in replies {
      if reply.end is :status(201) {
        expect huda.get("/books/{reply.text_at("id")}").int_at("chapters.0.page") == 2
      }
    }

    expect tasks.map_index(2, i => upload_once(huda, i)).all(reply => reply.status() == 201)
    expect huda.get("/books").int_at("books.size") == 2
  })
}

test "a book is removed by its uploader or a librarian, once it has no jobs" {
  with_server(() => {
    huda = librarian()
    (job, tarek) = (sample_job(huda, three_volumes), hire(huda, "tarek", "transcriber"))
    hudas = "/books/{huda.get(job).text_at("book")}"
    expect tarek.delete(hudas).status() == 403
    expect conflict(huda.delete(hudas)) == "has_jobs"

    for remover in [tarek, huda] {
      tareks = "/books/{add_book(tarek, test_book("Draft", 2))}"
      expect remover.delete(tareks).status() == 204 and huda.get(tareks).status() == 404
    }

    expect sides_in(huda.get("{job}/volumes/1/sheets/1")) == "P1 P2"
    expect huda.delete(job).status() == 204 and huda.delete(job).status() == 404
    expect huda.delete(hudas).status() == 204
  })
}

test "if a book is removed just as a job for it starts, only one of the two happens" {
  with_server(() => {
    huda = librarian()
    _ = huda.put("/branches/giza", limits_json("single", 5))
    id = add_book(huda, test_book("Miramar", 2))
    statuses = simulate(only: [], () => {
      tasks.all(() => huda.delete("/books/{id}").status(), () => start_job(huda, id).status())
    })

    expect statuses == (204, 404) or statuses == (409, 201)
  })
}

test "title pages are kept and shown as they were set, until they're replaced or removed" {
  with_server(() => {
    huda = librarian()
    id = add_book(huda, ayam())
    expect huda.get("/books/{id}").json_at("title_pages") == "null"

    braille = "{usual_title}\u{c}\r\n\u{1a}"
    saved = set_title(huda, id, braille, [(" 3", "C")])
    expect saved.status() == 200 and saved.text_at("braille") == braille
    expect saved.json_at("labels") == `[{"number":" 3","braille":"C"}]`
    power_loss()
    start([])
    expect huda.get("/books/{id}").json_at("title_pages") == saved.body

    expect set_title(huda, id, "X").body == `{"braille":"X","labels":[]}`
    expect huda.get("/books/{id}").json_at("title_pages") == `{"braille":"X","labels":[]}`
    expect huda.delete("/books/{id}/title-pages").status() == 204
    expect huda.get("/books/{id}").json_at("title_pages") == "null"
  })
}

test "faulty title pages are refused, with the field at fault, and change nothing" {
  with_server(() => {
    huda = librarian()
    id = add_book(huda, ayam())
    saved = set_title(huda, id, usual_title)
    for (reply, field) in [
      (set_title(huda, id, `V {Volume}`), "braille"),
      (set_title(huda, id, ""), "braille"),
      (set_title(huda, id, "A\u{c}".repeat(11)), "braille"),
      (set_title(huda, id, "A", [("11", "A")]), "labels[0].number"),
      (set_title(huda, id, "A", [("1", "")]), "labels[0].braille"),
      (set_title(huda, id, "A", [("1", "A".repeat(21))]), "labels[0].braille"),
      (set_title(huda, id, "A", [("1", "A\n")]), "labels[0].braille"),
      (set_title(huda, id, "A", [("1", "⠁")]), "labels[0].braille"),
      (huda.put("/books/{id}/title-pages", `{"labels":[]}`), "braille"),
    ] {
      expect field_at_fault(reply) == field
    }

    expect huda.get("/books/{id}").json_at("title_pages") == saved.body
  })
}

test "title pages have to fit the book's own format and page count" {
  with_server(() => {
    huda = librarian()
    for (page_count, cells, status) in [(10, 12, 200), (9, 11, 200), (10, 11, 400)] {
      narrow = TestFormat { cells_per_line: cells }
      id = add_book(huda, TestBook { ..test_book("Miramar", page_count), format: narrow })
      expect set_title(huda, id, `V {volume} OF {volumes}`).status() == status
    }
  })
}

test "only a book's uploader or a librarian sets or removes its title pages" {
  with_server(() => {
    huda = librarian()
    tarek = hire(huda, "tarek", "transcriber")
    id = add_book(tarek, ayam())
    path = "/books/{id}/title-pages"
    for allowed in [tarek, huda] { expect set_title(allowed, id, usual_title).status() == 200 }
    for other in [hire(huda, "tala", "transcriber"), hire(huda, "omar", "operator")] {
      expect set_title(other, id, "X").status() == 403 and other.delete(path).status() == 403
      expect other.get("/books/{id}").text_at("title_pages.braille") == usual_title
    }

    for allowed in [tarek, tarek, huda] { expect allowed.delete(path).status() == 204 }
    expect set_title(huda, "nothing", "X").status() == 404
    expect huda.delete("/books/nothing/title-pages").status() == 404
  })
}

test "a book can be removed just as its title pages are set" {
  with_server(() => {
    huda = librarian()
    id = add_book(huda, ayam())
    statuses = simulate(only: [], () => {
      tasks.all(
        () => huda.delete("/books/{id}").status(),
        () => set_title(huda, id, usual_title).status(),
      )
    })

    expect statuses == (204, 404) or statuses == (204, 200)
  })
}
