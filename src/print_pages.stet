// Matches the pages of the print edition to the braille pages.
part proofs/print_pages

import json { Json }
import unicode
import ./digits
import ./paper { PageNumber, max_pages }
import ./sheets { Span }

// A page's number as it's printed, such as "12", "xii" or "١٢".
pub type PrintNumber = Text
  where not it.is_blank() and it.char_count() <= 20, "must have 1 to 20 characters"

// `page` is the braille page on which the print page starts. That's usually partway down, so the
// one before it ends there too, unless it's `at_top`.
pub data PrintPage { number: PrintNumber, page: PageNumber, at_top: Bool = false }
pub PrintPage is Json

pub type Fault = past_the_end | out_of_order | repeated

// Returns the position of the first print page that's wrong, and why.
pub fn first_fault(print_pages: [PrintPage], page_count: Int) -> (Int, Fault)? {
  claim (result is none) == (is_in_order(print_pages, page_count) and are_distinct(print_pages))

  var seen = Set<Text>()
  for index, print_page in print_pages {
    invariant is_in_order(print_pages[..index], page_count) and are_distinct(print_pages[..index])
    invariant every number: Text {
      seen.has(number) == any earlier in 0..index { key(print_pages[earlier].number) == number }
    }

    if print_page.page > page_count { return (index, :past_the_end) }
    if index > 0 and end_before(print_page) < print_pages[index - 1].page {
      return (index, :out_of_order)
    }

    number = key(print_page.number)
    if seen.has(number) { return (index, :repeated) }
    seen.add(number)
  }

  none
}

pub fn find(print_pages: [PrintPage], number: Str) -> Int? {
  claim match result {
    some(index) => 0 <= index < print_pages.size and key(print_pages[index].number) == key(number)
    none => every print_page in print_pages { key(print_page.number) != key(number) }
  }

  wanted = key(number)
  print_pages.find_where(print_page => key(print_page.number) == wanted)
}

// Returns the braille pages for the print pages at the positions `from` through `to`.
pub fn passage(print_pages: [PrintPage], page_count: PageNumber, from: Int, to: Int) -> Span {
  require 0 <= from <= to < print_pages.size

  claim if is_in_order(print_pages, page_count) {
    is_passage(result, print_pages, page_count, from, to)
  }

  last = if print_pages.get(to + 1) is some(next) { end_before(next) } else { page_count }
  Span { first: print_pages[from].page, last }
}

// Returns the positions of the first and last print pages that are on a span's pages, even in part.
// A job may have 10,000 volumes, so this doesn't look at every print page.
pub fn ends_on(print_pages: [PrintPage], span: Span) -> (Int, Int)? {
  claim never panics
  claim terminates
  claim if result is some((first, last)) {
    0 <= first < print_pages.size and 0 <= last < print_pages.size
  }

  claim if is_in_order(print_pages, max_pages) { are_ends_on(result, print_pages, span) }

  started = print_pages.partition_point(print_page => print_page.page <= span.last)
  if started == 0 { return none }

  // A print page is over before the span if the next one says so.
  first = print_pages[1..].partition_point(next => end_before(next) < span.first)
  proof ends_are_found(print_pages, span, first, started - 1)
  (first, started - 1)
}

// Returns the braille page on which the print page before this one ends.
fn end_before(next: PrintPage) -> Int {
  if next.at_top { next.page - 1 } else { next.page }
}

// Numbers match as names do, and in Arabic, Persian or Western digits.
pub fn key(number: Str) -> Text {
  var found = ""
  for char in unicode.name_key(number).chars { found.push_char(digits.western(char)) }
  found
}

pub spec fn is_in_order(print_pages: [PrintPage], page_count: Int) -> Bool {
  every later, print_page in print_pages {
    print_page.page <= page_count and every earlier in 0..later {
      print_pages[earlier].page < print_page.page
        or (print_pages[earlier].page == print_page.page and not print_page.at_top)
    }
  }
}

pub spec fn are_distinct(print_pages: [PrintPage]) -> Bool {
  every later, print_page in print_pages {
    every earlier in 0..later { key(print_pages[earlier].number) != key(print_page.number) }
  }
}

// None of those print pages is cut short, and neither end has a braille page too many.
pub spec fn is_passage(
  span: Span,
  print_pages: [PrintPage],
  page_count: Int,
  from: Int,
  to: Int,
) -> Bool {
  (every index in from..=to {
    every page in 1..=page_count {
      if has_text_on(print_pages, index, page) { span.first <= page <= span.last }
    }
  })
    and has_text_on(print_pages, from, span.first)
    and has_text_on(print_pages, to, span.last)
    and span.last <= page_count
}

// These two are on the span's pages, and none before or after them is.
pub spec fn are_ends_on(ends: (Int, Int)?, print_pages: [PrintPage], span: Span) -> Bool {
  match ends {
    some((first, last)) => is_on(print_pages, first, span)
      and is_on(print_pages, last, span)
      and every index in 0..print_pages.size {
        if is_on(print_pages, index, span) { first <= index <= last }
      }
    none => every index in 0..print_pages.size { not is_on(print_pages, index, span) }
  }
}

spec fn is_on(print_pages: [PrintPage], index: Int, span: Span) -> Bool {
  any page in span.first..=span.last { has_text_on(print_pages, index, page) }
}

// A print page runs from where it starts to where the next one does, or to the end of the book.
spec fn has_text_on(print_pages: [PrintPage], index: Int, page: Int) -> Bool {
  start = print_pages.get(index) else return false
  next = print_pages.get(index + 1) else return start.page <= page
  start.page <= page and (page < next.page or (page == next.page and not next.at_top))
}
