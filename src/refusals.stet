// Refusals that several modules give. embosser.stet has those for a book that doesn't suit a
// branch.
import error
import ./brf
import ./paper { Format }

// A 400 that names the field, the query name or the part of the request that's at fault.
pub fn bad_field(field: Str, take why: error.Sentence, code: error.Sentence = "") -> error.Error {
  error.with_field(error.bad_request(why, code), field)
}

pub fn no_such_branch() -> error.Error { error.not_found("there's no such branch") }

// This and the next are for the `braille` of a book or of its title pages.
pub fn form_feed_first() -> error.Error {
  bad_field(
    "braille",
    "begins with a form feed, so remove it, or put an empty line before it for a blank page",
  )
}

pub fn bad_page(page: Int, line: Int, fault: brf.Fault, format: Format) -> error.Error {
  bad_field("braille", match fault {
    :not_braille => "page {page}, line {line} has something that isn't ASCII braille"
    :too_wide => "page {page}, line {line} has more than {format.cells_per_line} cells"
    :too_long => "page {page} has more than {format.lines_per_page} lines"
  })
}
