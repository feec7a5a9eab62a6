# Notes

## Open questions
None.

## Rules that must always hold
1. A book's volumes have every page once, in order.
2. The braille that I emboss is the braille that the transcriber uploaded, apart from a title page's
   markers. A stray form feed before the book, or spaces after it, never add a page.
3. No volume has more sheets than my branch can bind, counting its title sheets.
4. A replacement sheet has the same front and back as the sheet that it replaces, even if the
   branch's limits or the book's title pages have changed since, or the job has moved.
5. After an interruption I get exactly the sheets that I still need.
6. I'm never sent a book that's too wide or too long for my embosser's paper, or a title page that
   overflows it.
7. A passage has all of the print pages that I asked for.
8. A download, or a change to a book, a branch or a job, is never carried out with one of my options
   ignored.
9. Only a librarian can remove a job that has an embossed sheet.
10. A search finds every title that has my words as I typed them, and allowing for more spellings
    never loses a title.
11. A title page tells the truth about its volume's number, how many volumes there are, and its
    print pages.
12. A job is at exactly one branch. Moving it never loses work that's been reported, counts work
    that hasn't, or changes another job.

## Other rules

### Staff
- The staff share every job, apart from rule 9, and no operator is tied to a branch.
- A sheet that has been reported as spoiled no longer counts as embossed, so any of the staff may
  remove a job once all of its embossed sheets are spoiled.
- A librarian may remove anyone but themselves. A removed person's books and jobs stay.

### Books and branches
- A book may have 10,000 pages of up to 200 cells by 200 lines, 10,000 chapters and 20,000 print
  pages, in an upload of up to 16 MiB. A branch's binding limit is from 1 to 1,000 sheets, and its
  name has up to 60 lower-case ASCII letters, digits and hyphens.
- Apart from its title pages, a book can't be edited, so a corrected one is a new upload. A branch
  can't be removed.
- A book is too wide or too long by the format that its transcriber gave, even if no line or page is
  full. Spaces at the end of a line count as cells.
- A line ends with LF or CR LF, and a page's last line may also end with CR alone. Any other control
  character, such as an embosser command, is refused. So are Unicode braille and eight-dot code
  pages.
- A last page that lacks a form feed gets one, and a final Ctrl-Z is dropped. A file of only spaces,
  with no form feed, is one page.
- A stored page that has no bytes is sent as a bare form feed, even if it's the first.

### Volumes
- A chapter may start a double-sided volume on a back, and that sheet's front is then left blank.
- A blank side is one empty line. A double-sided file that ends on a front gets a blank back, and so
  do a volume's title pages.

### Title pages
- Title pages have to fit the book's format with each marker at its widest: the book's page count
  for `{volume}` and `{volumes}`, and the print page with the most cells for `{from}` and `{to}`.
- A volume's print pages are those on any of its pages, even in part, as a passage counts them. If
  it has none, a line with `{from}` or `{to}` keeps only its line end. A page that this leaves with
  no bytes is sent as a bare form feed.
- A print page that's all digits is written digit for digit, without the spaces around it, so 07 is
  `#JG`. A label comes first, even for such a page.
- A label's cells are any that an upload may have, and are sent as they are, even spaces and braces.
  Labels are checked even if no page has `{from}` or `{to}`, and are shown as `[]` if there are
  none.
- If pages with `{from}` or `{to}` are refused for want of a label, the field at fault is `labels`.
  If the book has no print pages, or a line is too wide with a label in it, it's `braille`.

### Downloads and reports
- A download never counts as embossing, and only a report does. A sheet that one report lists as
  both embossed and spoiled is spoiled.
- Sheets are sent in order and once each, however they were listed. A download's path may have
  4,096 bytes, and its query and headers 32 KiB, so a longer list of sheets takes two downloads.
- A blank list of sheets gets 204 even if the book no longer fits the branch, though not if the
  branch embosses other sides.
- A passage isn't bound, so the binding limit doesn't apply. A whole one is laid out for the branch
  as it is at the time, and any `sides` has to be the branch's. The last print page runs to the end
  of the book.

### Moves
- Only its new branch's limits affect a job that has moved.
- A volume that's all embossed counts against the new branch's binding limit, since it may not be
  bound yet.
- A move to the branch that the job is already at gets 200, even if that branch no longer suits it.

### Which refusal is said first
- First come 401, 403 for a role that can't use the route, 404 for a path that can't be one of the
  route's, and 413 for a body of over 64 KiB (16 MiB for an upload or title pages).
- The query names of a download or a change are checked next, then its body, and then the query's
  values and its job or book. An option that's given twice is refused.
- For a new job or a move, the order is `too_wide`, `too_long`, `sides_changed` and `too_thick`. A
  new job is too thick if its title sheets leave no sheet for the book.

### Searches and print page numbers
- Titles and print page numbers match in any case, without the spaces around them, in Arabic,
  Persian or Western digits, and whether a letter such as أ was typed as one character or two. Print
  pages that differ in any other way, as أ and ا do, are different ones.
- In a title search, أ, إ, آ and ٱ count as ا, ؤ as و, ئ, ى and ی (U+06CC) as ي, ة as ه, ک (U+06A9)
  as ك, and U+FEF5 to U+FEFC as لا. A ء by itself stays a letter.
- A title search ignores the marks U+064B to U+0655 and U+0670, the tatweel, and the unseen U+061C,
  U+200C to U+200F, U+202A to U+202E and U+2066 to U+2069. One that has only those and spaces lists
  every book. The hamza of ۀ, ۂ or ۓ is such a mark, however it was typed.
