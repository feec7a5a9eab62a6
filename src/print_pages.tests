const sample = [
  PrintPage { number: "iv", page: 2 },
  PrintPage { number: "1", page: 4, at_top: true },
  PrintPage { number: "2", page: 6 },
  PrintPage { number: "3", page: 6 },
  PrintPage { number: "١٠", page: 8 },
]

fn pages_for(from: Str, to: Str) -> (Int, Int)? {
  span = passage(sample, 11, try find(sample, from), try find(sample, to))
  (span.first, span.last)
}

test "a passage includes the braille page that it shares with the next print page" {
  expect pages_for("1", "1") == (4, 6) and pages_for("2", "2") == (6, 6)
  expect pages_for("iv", "iv") == (2, 3)
  expect pages_for("iv", "3") == (2, 8)
}

test "the last print page runs to the end of the book" { expect pages_for("١٠", "١٠") == (8, 11) }

test "a span's print pages are those whose passages share a page with it" {
  first = each(1..12)
  span = Span { first, last: each(first..12) }
  shared = List.filled_by(sample.size, at => at).filter(at => {
    pages = passage(sample, 11, at, at)
    pages.first <= span.last and span.first <= pages.last
  })

  expect ends_on(sample, span) == shared.first().map(at => (at, shared[shared.size - 1]))
  expect ends_on([], span) is none
}

test "a number is found in any case and in any digits" {
  expect find(sample, " IV") == 0 and find(sample, "٢") == 2 and find(sample, "۳") == 3
  expect find(sample, "10") == 4 and find(sample, "4") is none
}

test "the page أ is the same whether its hamza was typed as one character or two" {
  (joined, apart) = ("\u{623}", "\u{627}\u{654}")
  (listed, typed) = each((joined, apart), (apart, joined))
  preface = [PrintPage { number: listed, page: 1 }]
  expect find(preface, typed) == 0 and find(preface, "ب") is none
  expect first_fault(preface[..] + [PrintPage { number: typed, page: 2 }], 2) == (1, :repeated)
}

test "print pages have to be in the book, in order and different" {
  expect first_fault(sample, 8) is none and first_fault([], 1) is none
  expect first_fault(sample, 7) == (4, :past_the_end)
  for (last, fault) in [
    (PrintPage { number: "11", page: 7 }, Fault.out_of_order),
    (PrintPage { number: "11", page: 8, at_top: true }, Fault.out_of_order),
    (PrintPage { number: "10", page: 9 }, Fault.repeated),
  ] {
    expect first_fault(sample[..] + [last], 11) == (5, fault)
  }
}

test "every digit matches its own in the other scripts, and no other" {
  (western, arabic, persian) = ("0123456789", "٠١٢٣٤٥٦٧٨٩", "۰۱۲۳۴۵۶۷۸۹")
  listed = western.char_list().map(digit => PrintPage { number: "1{digit}", page: 1 })
  for at, digit in each(western, arabic, persian).char_list() {
    expect find(listed, "١{digit}") == at and find(listed, "{digit}") is none
  }
}
