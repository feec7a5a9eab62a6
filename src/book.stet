// What the library keeps about a book, apart from its pages.
import json { Json }
import ./paper { Format, PageNumber, max_pages }
import ./print_pages { PrintPage, is_in_order }
import ./sheets { Span }

pub type Title = Text
  where not it.is_blank() and it.char_count() <= 300, "must have 1 to 300 characters"

pub data Book {
  title: Title,
  format: Format,
  page_count: PageNumber,
  uploaded_by: Text,
  uploaded_at: Moment,
}

// `page` is the braille page on which the chapter starts.
pub data Chapter { title: Title, page: PageNumber }
pub Chapter is Json

pub data Contents { chapters: List<Chapter>, print_pages: List<PrintPage> }
pub Contents is Json

// Returns the chapters that start on a span's pages.
pub fn Contents.chapters_in(self, span: Span) -> [Chapter] {
  claim if are_in_order(@chapters, max_pages) {
    result == @chapters.filter(chapter => span.first <= chapter.page <= span.last)
  }

  start = @chapters.partition_point(chapter => chapter.page < span.first)
  end = @chapters.partition_point(chapter => chapter.page <= span.last)
  @chapters[start..end]
}

pub spec fn Contents.are_for(self, page_count: Int) -> Bool {
  are_in_order(@chapters, page_count) and is_in_order(@print_pages, page_count)
}

pub spec fn are_in_order(chapters: [Chapter], page_count: Int) -> Bool {
  (every chapter in chapters { chapter.page <= page_count })
    and every at in 1..chapters.size { chapters[at - 1].page <= chapters[at].page }
}
