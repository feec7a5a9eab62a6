// Why two binary searches find the print pages that are on a span.
part of print_pages

proof fn ends_are_found(print_pages: [PrintPage], span: Span, first: Int, last: Int) {
  require 0 <= first < print_pages.size and 0 <= last < print_pages.size
  require print_pages[last].page <= span.last
  require last + 1 == print_pages.size or print_pages[last + 1].page > span.last
  require first == 0 or end_before(print_pages[first]) < span.first
  require first + 1 == print_pages.size or end_before(print_pages[first + 1]) >= span.first
  claim if is_in_order(print_pages, max_pages) { are_ends_on((first, last), print_pages, span) }

  if not is_in_order(print_pages, max_pages) { return }

  // Each of the two has a page in the span.
  prove has_text_on(print_pages, first, max(span.first, print_pages[first].page))
  prove has_text_on(print_pages, last, span.last)  // For the last, it's the span's own last page.
}
