# Notes

## Open questions
None.

## Rules that must always hold
1. A book's volumes have every page once, in order.
2. The braille that I emboss is the braille that the transcriber uploaded, apart from a title page's
   markers.
3. No volume has more sheets than my branch can bind, counting its title sheets.
4. A replacement sheet has the same front and back as the sheet that it replaces, even if the
   branch's limits or the book's title pages have changed since, or the job has moved.
5. After an interruption I get exactly the sheets that I still need.
6. I'm never sent a book that's too wide or too long for my embosser's paper, or a title page that
   overflows it.
7. A passage has all of the print pages that I asked for.
8. A download, or a change to a book, a branch or a job, is never carried out with one of my options
   ignored.
9. Only a librarian can remove a job that has an embossed sheet.
10. A search finds every title that has my words as I typed them, whatever else it allows for.
    Allowing for more spellings never loses a title that a search found before.
11. A title page tells the truth about its volume's number, how many volumes there are, and its
    print pages.
12. Moving a job never loses work that's been reported, or counts work that hasn't.
13. A job is at exactly one branch, and moving it changes no other job.
14. A stray form feed before my book, or spaces after it, never add a page, and its own pages are
    never changed.

## Other rules
- Only the staff may use the library. They share every job, apart from rule 9, and no operator is
  tied to a branch.
- Files are BRF: six-dot ASCII braille, with a form feed after each page. Unicode braille and
  eight-dot code pages are refused.
- A book is too wide or too long by the format that its transcriber gave, even if no line or page is
  full. An upload is refused if it overflows that format, and spaces at the end of a line count.
- A line ends with LF or CR LF, and a page's last line may also end with CR alone. Any other control
  character, such as an embosser command, is refused.
- A last page that lacks a form feed gets one, and a final Ctrl-Z is dropped. A file of only spaces,
  with no form feed, is one page.
- A page that's uploaded with no bytes is sent as it came, as a bare form feed. A stored book or its
  title pages may begin with one, though new ones can't.
- A book gets the fewest volumes that the binding limit allows, less the title sheets. Not counting
  those, a volume may be up to a quarter thinner or thicker than the average in order to end with a
  chapter.
- Among the divisions that are allowed, fewer cut chapters come before more even volumes. Inside a
  chapter, a volume ends only between sheets.
- A double-sided volume may begin with a chapter that starts on a back. Its first front is left
  blank, so that odd pages are still fronts and even pages backs.
- A blank side is one empty line. A double-sided file that ends on a front gets a blank back.
- Title pages have to fit the book's format with each marker at its widest: the book's page count
  for `{volume}` and `{volumes}`, and the print page with the most cells for `{from}` and `{to}`.
- A volume's print pages are those on any of its pages, even in part, as a passage counts them. If
  it has none, a line with `{from}` or `{to}` keeps only its line end. A page that this leaves with
  no bytes is sent as a bare form feed.
- A print page that's all digits is written digit for digit, without the spaces around it, so 07 is
  `#JG`. A label comes first, even for such a page.
- A label's cells are any that an upload may have, and are sent as they are, even spaces and braces.
  Labels are checked even if no page has `{from}` or `{to}`, and are shown as `[]` if there are none.
- If pages with `{from}` or `{to}` are refused for want of a label, the field at fault is `labels`.
  If the book has no print pages, or a line is too wide with a label in it, it's `braille`.
- On double-sided paper, title pages start on a front, and an odd number of them gets a blank back.
  The book's pages start on a fresh sheet.
- A job is refused as `too_thick` if its title sheets leave no sheet for the book, unless it's also
  too wide or too long, which is said first.
- A job keeps the title pages that it began with, or none. A passage never has them.
- The reply to a report has the volume's pages and sheets, but not the fields for its spine's label.
- A download never counts as embossing, and only a report does. A sheet that one report lists as
  both embossed and spoiled is spoiled.
- A report's `idempotency-key` is optional. Without one, a late repeat marks its sheets as good
  again, and one that was spoiled in between is left out of the remaining sheets.
- Sheets are sent in order and once each, however they were listed. A download's path may have
  4,096 bytes, and its query and headers 32 KiB, so a longer list of sheets takes two downloads.
- The query names of a download or a change are checked first, then its body, and then the query's
  values and its job or book. An option that's given twice is refused.
- Some refusals come before those checks: 401, 403 for a role that can't use the route, 404 for a
  path that can't be one of the route's, and 413 for a body of over 64 KiB (16 MiB for an upload or
  title pages).
- If a branch's limits change, its jobs keep their volumes. Their downloads are refused while the
  book doesn't fit, or the branch embosses a different number of sides. A volume that's now too
  thick is refused whole or as remaining sheets, but its replacements are still sent, since it may
  already be bound. They may list all of its sheets, as `sheets/1-` does. A volume that needs no
  sheets gets 204 for its remaining ones, whatever the branch's limits.
- A job that's moved keeps its volumes, its sides and its title pages. From then on, only its new
  branch's limits affect it.
- A move is refused if the book is too wide or too long for the new branch, if that embosses a
  different number of sides (`sides_changed`), or if it can't bind one of the volumes. The first of
  those is said. A volume that's all embossed counts too, since it may not be bound yet. A move back
  is checked as any other is.
- Moving a job to the branch that it's already at changes nothing, and gets 200 even if that branch
  no longer suits it.
- A passage isn't bound, so the binding limit doesn't apply. A whole one is laid out for the branch
  as it is at the time. Its `sheets` are refused without `sides`, and so is any request whose `sides`
  isn't the branch's. The last print page runs to the end of the book.
- Titles and print page numbers match in any case, without the spaces around them, and whether a
  letter such as أ was typed as one character or two.
- Both also match in Arabic, Persian or Western digits. A book can't have the same print page twice,
  but أ and ا are different ones, as are any others that only a title search counts as the same.
- In a title search, أ, إ, آ and ٱ count as ا, ؤ as و, ئ and ى as ي, and ة as ه. A ء by itself stays
  a letter. U+FEF5 to U+FEFC count as لا, ی (U+06CC) as ي, and ک (U+06A9) as ك.
- A title search ignores the marks U+064B to U+0655 and U+0670, the tatweel, and the unseen U+061C,
  U+200C to U+200F, U+202A to U+202E and U+2066 to U+2069. One that has only those and spaces lists
  every book. The hamza of ۀ, ۂ or ۓ is such a mark, however it was typed.
- Titles are kept and shown as they were uploaded.
- Apart from its title pages, a book can't be edited, so a corrected one is a new upload. A branch
  can't be removed.
- Any of the staff may remove a job that needs all of its sheets, even if that's because each one
  that was embossed has since been reported as spoiled.
- A librarian may remove anyone but themselves. A removed person's books and jobs stay.
- A book may have 10,000 pages of up to 200 cells by 200 lines, 10,000 chapters and 20,000 print
  pages, in an upload of up to 16 MiB. A branch's binding limit is from 1 to 1,000 sheets, and its
  name has up to 60 lower-case ASCII letters, digits and hyphens.
