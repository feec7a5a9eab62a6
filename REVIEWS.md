# Reviews

## 2027-01-09, at 5cced52: no bug found

### For the owner to decide
Each of these was seen in the built server. NOTES.md allows the first six, so none counts as a bug.

1. **The move that the ticket describes is usually refused.** A book of 240 pages at a double-sided
   limit of 60 has two volumes of 60 sheets. Moving it to a branch that binds 50 gets 409
   `too_thick`, so the book has to be embossed again. Of 401 books of 200 to 1,000 pages with no
   chapters, 340 were refused. Allowing it would send a branch a volume that it can't bind.
2. **A finished volume stops a move too.** A book of 210 pages with a chapter at page 121 has volumes
   of 60 and 45 sheets. With all of the first reported as embossed, the move to a limit of 50 still
   gets 409, though the new branch could bind all that's left.
3. **A repeated report can hide a spoiled sheet.** Report `embossed` 1-3, then `spoiled` 2, then the
   first again without an `idempotency-key`. Sheet 2 is no longer needed, with no warning. A key
   belongs to one person, so the same happens if a colleague repeats the report with its key, as
   after a change of shift. README.md doesn't say that.
4. **A title page can be sent with no bytes.** With the title page `P {from}-{to}` and no line end,
   a volume that has no print pages begins with a bare form feed. An embosser that skips one would
   put every later page on the wrong side. The owner has accepted that for an empty page in an
   upload, but this page wasn't empty. I had no embosser to try.
5. **An operator can remove an embossed job** by first reporting all of its sheets as spoiled.
6. **A volume that's too thick is still sent as `sheets/1-`:** all 60 sheets, at a limit of 50.
7. **A search misses some text that looks the same.** الإسلام في مصر isn't found if لا is typed as
   the one character U+FEFB, if ي is the Persian ی, or if the search has a pasted right-to-left mark.

### What I tried
- 400 random books against a model of my own, with about 1,500 jobs, 4,700 moves, 4,900 reports,
  9,000 downloads and 48 restarts. Every division, title page, file and list of jobs matched.
- Odd queries, lists of sheets, bodies, titles and names, and README.md's example.
- Strangers, each role and removed staff. Repeats with a key across sessions and restarts. Moves
  racing reports, 16 copies of one write at once, and two librarians removing each other.
- Killing the server during reports, moves and uploads. Nothing that it had confirmed was lost.
- Each data file cut in half: the server refused to start, or still gave the right remaining sheets.
  A second server on the same data, data behind a link, and data from the build at 323cac0.
- The largest books, contents and title pages, with 24 callers at once. No request took a second.
- 300 searches for part of a random Arabic title. One missed: it stopped between two rare marks on
  one letter (U+065D and then U+0656). I don't count it, since no real search would.

### What's called proved
I planted three slips in a copy, and `stet prove` passed with all of them, though the tests failed.
So README.md now says that these are only tested:
- Who may change a book. The slip let any transcriber but its uploader do so.
- That no route but a report marks a sheet. The slip marked one on a move to the same branch.
- The value of an Arabic digit on a title page. The slip read ٣ as 6.

## 2027-01-09, at bcd6ea0: no bug found

A second review, of what the one above didn't try. Its seven cases are still open.

### For the owner to decide
Each of these was seen in the built server. An owner could fairly accept them, so none counts as a
bug.

1. **A spoiled sheet that's given in a report's query is lost.** For a volume of three sheets,
   `POST …/reports?spoiled=2` with the body `{"embossed":"1-3"}` gets 200. Nothing is then needed,
   and `remaining` gets 204. README.md says that only downloads refuse such a name. A wrong name in
   the body, such as `spoilt`, is refused.
2. **A download's options are ignored if they're sent as its body.** `curl -X GET -d to=6` on
   `passage?branch=giza&from=1` sends only print page 1, and `-d sheets=2` on a volume sends all of
   it. Both get 200. README.md puts options in the query, but rule 8 could be read to cover these.
3. **Copying the data folder of a busy server doesn't make a backup.** I took nine copies with
   `cp -a` during heavy uploads and removals, and the server refused to start from any of them. Its
   log says at startup to use `stet deploy backup`, but README.md says nothing about backups.
4. **Arabic titles of the same length get the same file name in curl.** With `curl -OJ`, the first
   volumes of الأيام and اللصوص are both `______ - volume 1.brf`, and curl refuses to save the
   second. The header's `filename*` has the right title, for clients that read it.
5. **A stray byte at either end of a book becomes a page.** A form feed before the first page makes
   an empty page 1, so the transcriber's fronts become backs, and each chapter's `page` is one out
   unless they counted it. A space after the last form feed adds a last page. Only `pages` shows it.
6. **A forgotten password costs a transcriber their books.** No route resets a password or changes a
   role, so a librarian has to remove the person and add them again. They then get 403 for removing
   a book that they uploaded.
7. **A list of sheets can't be in Arabic digits.** `sheets/٢` gets 400, though `from=٢` works.
8. **A retry of `POST /staff` with its key gets 409 `already_done`,** and not the first reply.
   README.md gives that answer only for replies of over 1 MiB. The person is added once.

### What I tried
- A library of 3,000 books and 1.8 million pages, killed and restarted before and after removing 441
  of them. Every book came back byte for byte. The same with 1,000 books in 256 MB of memory.
- 25 kills during about 10,000 uploads and removals, with the books' pages going to disk. No book
  that had been confirmed was lost or changed, and none that had been removed came back.
- 60,000 books and 100,000 jobs, walking their lists with and without filters, and removing jobs
  between two pages. Nothing was missed or repeated, and the slowest search took 0.11 s.
- Flipped bits in the journal and the files of pages, and files that were removed, swapped or cut
  short, some while in use. The server refused to start, gave 500 or 503, or sent the right bytes.
- A limit on file size, in place of a full disk. Uploads got 507, and the earlier ones were kept.
- 24 uploads of 10,000 pages at once in 256 MB. Most got 500, 503 or 507, and the server stayed up
  with just the ones that it had confirmed.
- An upload that took a minute to arrive, reports that were cut off, and a download uploaded again.
- BRF files with a byte order mark, tabs, NULs, odd line ends, two Ctrl-Zs or no form feeds.
- Titles and print pages with quotes, slashes and line ends, in a download's file name. `Range`,
  `HEAD`, repeated JSON keys, and Arabic names and passwords. No password is in the log or the data.

I didn't try setting the clock back, or check what README.md calls proved.
