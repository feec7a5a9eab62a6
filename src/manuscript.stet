// An upload that has passed its checks. They're too slow to make inside a change to the store, so
// this type is how the change knows that they were made.
import ./book { Chapter, Contents, are_in_order }
import ./brf { Page, fits }
import ./paper { Format, max_pages }
import ./print_pages { PrintPage }
import ./refusals { bad_field }

pub type Manuscript {
  pub readonly format: Format,
  pub readonly pages: List<Page>,
  pub readonly contents: Contents,
}
  claim 1 <= @pages.size <= max_pages and every page in @pages { fits(page, @format) }
  claim @contents.are_for(@pages.size)

// Fails with a 400 that says where the first fault is.
pub fn Manuscript.new(braille: Str, format: Format, contents: Contents) -> Manuscript {
  spec found = brf.pages_in(brf.without_ending(braille))
  claim if succeeds {
    result.pages == found and result.format == format and result.contents == contents
  }

  // A good upload is never refused.
  claim succeeds
    == (brf.may_be_book(found)
      and (every page in found { fits(page, format) })
      and contents.are_for(found.size)
      and print_pages.are_distinct(contents.print_pages))

  pages = read_braille(braille, format)
  check_chapters(contents.chapters, pages.size)
  check_print_pages(contents.print_pages, pages.size)
  Manuscript { format, pages, contents }
}

fn read_braille(file: Str, format: Format) -> List<Page> {
  brf.read_pages(file, format) catch invalid {
    fail match invalid {
      :no_pages => bad_field("braille", "has no pages")
      :too_many_pages => bad_field("braille", "has more than {max_pages} pages")
      :form_feed_first => refusals.form_feed_first()
      :at(page, line, fault) => refusals.bad_page(page, line, fault, format)
    }
  }
}

fn check_chapters(chapters: [Chapter], page_count: Int) {
  claim succeeds == are_in_order(chapters, page_count)

  for index, chapter in chapters {
    if chapter.page > page_count {
      fail bad_field("chapters[{index}].page", "is past the last page, which is {page_count}")
    }

    if index > 0 and chapter.page < chapters[index - 1].page {
      fail bad_field("chapters[{index}].page", "is out of order")
    }
  }
}

fn check_print_pages(listed: [PrintPage], page_count: Int) {
  (index, fault) = print_pages.first_fault(listed, page_count) else return
  fail match fault {
    :past_the_end =>
      bad_field("print_pages[{index}].page", "is past the last page, which is {page_count}")
    :out_of_order => bad_field("print_pages[{index}].page", "is out of order")
    :repeated => bad_field("print_pages[{index}].number", "is listed twice")
  }
}
