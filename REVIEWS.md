# Reviews

## 2027-01-09, at 5cced52: no bug found

### For the owner to decide
Each of these was seen in the built server. NOTES.md allows the first six, so none counts as a bug.

1. **The move that the ticket describes is usually refused.** A book of 240 pages at a double-sided
   limit of 60 has two volumes of 60 sheets. Moving it to a branch that binds 50 gets 409
   `too_thick`, so the book has to be embossed again. Of 401 books of 200 to 1,000 pages with no
   chapters, 340 were refused. Allowing it would send a branch a volume that it can't bind.
2. **A finished volume stops a move too.** A book of 210 pages with a chapter at page 121 has volumes
   of 60 and 45 sheets. With all of the first reported as embossed, the move to a limit of 50 still
   gets 409, though the new branch could bind all that's left.
3. **A repeated report can hide a spoiled sheet.** Report `embossed` 1-3, then `spoiled` 2, then the
   first again without an `idempotency-key`. Sheet 2 is no longer needed, with no warning. A key
   belongs to one person, so the same happens if a colleague repeats the report with its key, as
   after a change of shift. README.md doesn't say that.
4. **A title page can be sent with no bytes.** With the title page `P {from}-{to}` and no line end,
   a volume that has no print pages begins with a bare form feed. An embosser that skips one would
   put every later page on the wrong side. The owner has accepted that for an empty page in an
   upload, but this page wasn't empty. I had no embosser to try.
5. **An operator can remove an embossed job** by first reporting all of its sheets as spoiled.
6. **A volume that's too thick is still sent as `sheets/1-`:** all 60 sheets, at a limit of 50.
7. **A search misses some text that looks the same.** الإسلام في مصر isn't found if لا is typed as
   the one character U+FEFB, if ي is the Persian ی, or if the search has a pasted right-to-left mark.

### What I tried
- 400 random books against a model of my own, with about 1,500 jobs, 4,700 moves, 4,900 reports,
  9,000 downloads and 48 restarts. Every division, title page, file and list of jobs matched.
- Odd queries, lists of sheets, bodies, titles and names, and README.md's example.
- Strangers, each role and removed staff. Repeats with a key across sessions and restarts. Moves
  racing reports, 16 copies of one write at once, and two librarians removing each other.
- Killing the server during reports, moves and uploads. Nothing that it had confirmed was lost.
- Each data file cut in half: the server refused to start, or still gave the right remaining sheets.
  A second server on the same data, data behind a link, and data from the build at 323cac0.
- The largest books, contents and title pages, with 24 callers at once. No request took a second.
- 300 searches for part of a random Arabic title. One missed: it stopped between two rare marks on
  one letter (U+065D and then U+0656). I don't count it, since no real search would.

### What's called proved
I planted three slips in a copy, and `stet prove` passed with all of them, though the tests failed.
So README.md now says that these are only tested:
- Who may change a book. The slip let any transcriber but its uploader do so.
- That no route but a report marks a sheet. The slip marked one on a move to the same branch.
- The value of an Arabic digit on a title page. The slip read ٣ as 6.
