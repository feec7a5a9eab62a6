# Braille Books by the Volume

An HTTP braille library. Transcribers upload books with their chapters and print page numbers. For
each branch's paper and binder, it divides a book into balanced volumes, preferring chapter
boundaries. Each volume can begin with title pages that give its number and print pages. Operators
download volumes, passages by print page and replacement sheets, and an interrupted embosser gets
exactly the sheets that it still needs. If it has broken down, another branch can take the job over.

## Running it

    stet build
    LIBRARIAN_NAME=huda LIBRARIAN_PASSWORD='a long password' tmp/main

Those two settings make the first account. It listens on `HOST` and `PORT` (127.0.0.1:8080), and
keeps its data in `DATA` (data/). On a network, also set `HOSTS` to its names, and put TLS in front.

This takes a book of ten pages from its upload to an interrupted first volume:

```sh
url=http://127.0.0.1:8080
token=$(curl -s $url/login --json '{"name":"huda","password":"a long password"}' | jq -r .token)
api() { route=$1; shift; curl -sS --fail-with-body -H "Authorization: Bearer $token" "$url$route" "$@"; }

api /branches/giza -X PUT --json '{"cells_per_line":40,"lines_per_page":25,"sides":"double","max_sheets":3}'

for letter in A B C D E F G H I J; do printf ',PAGE %s\r\n\f' $letter; done > book.brf
book=$(jq -n --rawfile braille book.brf '{
  title: "الأيام", format: {cells_per_line: 40, lines_per_page: 25}, braille: $braille,
  chapters: [{title: "One", page: 1}, {title: "Two", page: 7}],
  print_pages: [{number: "1", page: 1}, {number: "2", page: 4}, {number: "3", page: 7, at_top: true}]
}' | api /books --json @- | jq -r .id)

job=$(api /jobs --json "{\"book\":\"$book\",\"branch\":\"giza\"}" | jq -r .id)
api /jobs/$job                                      # two volumes: pages 1-6 and 7-10
api /jobs/$job/volumes/1 -o volume.brf

# The embosser stops after two sheets, and the first is torn.
api /jobs/$job/volumes/1/reports --json '{"embossed":"1-2","spoiled":"1"}'
api /jobs/$job/volumes/1/remaining -o rest.brf      # sheets 1 and 3: pages 1, 2, 5 and 6

api /jobs/$job/volumes/2/sheets/2 -o sheet.brf      # pages 9 and 10
api "/books/$book/passage?branch=giza&from=2" -o passage.brf  # a blank front, then pages 4-6

# The embosser breaks down, and another branch finishes the book.
api /branches/maadi -X PUT --json '{"cells_per_line":42,"lines_per_page":27,"sides":"double","max_sheets":6}'
api /jobs/$job/move --json '{"branch":"maadi"}'     # volume 1 still needs sheets 1 and 3

# In later jobs, each volume begins with a title sheet.
api /books/$book/title-pages -X PUT --json '{"braille":"V {volume} OF {volumes}\r\nP {from}-{to}\r\n"}'
```

## Routes

A transcriber may do all that an operator may, and a librarian all that a transcriber may.

| Route | Who | What it does |
|-|-|-|
| `POST /login` | anyone | Takes `name` and `password`, and returns a bearer `token` |
| `POST /logout`, `POST /password` | operator | Ends the session, or swaps `password` for `new_password` |
| `POST /staff` | librarian | Adds someone, with `name`, `password` and `role` |
| `GET /staff`, `DELETE /staff/:id` | librarian | Lists the staff, or removes someone |
| `PUT /branches/:name` | librarian | Sets a branch's limits. `sides` is `single` or `double` |
| `GET /branches` | operator | Lists the branches |
| `POST /books` | transcriber | Uploads a book |
| `DELETE /books/:id` | its uploader, or a librarian | Removes a book that has no jobs |
| `PUT /books/:id/title-pages`, `DELETE /books/:id/title-pages` | its uploader, or a librarian | Sets a book's title pages, from `braille` and any `labels`, or removes them |
| `GET /books?title=`, `GET /books/:id` | operator | Searches the catalog, or shows a book's contents and `title_pages` |
| `GET /books/:id/passage?branch=&from=&to=&sheets=&sides=` | operator | Sends print pages `from` through `to`. The last three are optional |
| `POST /jobs` | operator | Starts one copy of a `book` at a `branch`, and fixes its volumes and title pages |
| `GET /jobs?branch=&book=`, `GET /jobs/:id` | operator | Lists jobs, or shows a job's volumes and what each still needs |
| `POST /jobs/:id/move` | operator | Hands a job to another `branch`, with its volumes and all that's been reported |
| `DELETE /jobs/:id` | operator, or a librarian while any sheet stands as embossed | Removes a job. Keep it while its volumes may need replacements |
| `GET /jobs/:id/volumes/:n` | operator | Sends a whole volume |
| `POST /jobs/:id/volumes/:n/reports` | operator | Records the sheets that were `embossed` or `spoiled` |
| `GET /jobs/:id/volumes/:n/remaining` | operator | Sends the sheets still needed, or 204 if there are none, whatever the branch's limits |
| `GET /jobs/:id/volumes/:n/sheets/:list` | operator | Sends replacements for these sheets |
| `GET /healthz` | anyone | Says that the server is up |

- **Books** are BRF files, with a form feed after each page. A chapter's or a print page's `page` is
  the braille page on which it starts, counting from 1. Set `at_top` if a print page starts a fresh
  braille page. Otherwise a passage that ends with the one before includes that braille page too.
- **Braille that begins with a form feed** gets 400 with the field `braille`. Remove that form feed,
  or put an empty line before it for a blank page. If only spaces and line ends follow the last form
  feed, with or without a final Ctrl-Z, they're dropped. Both rules apply to title pages too.
- **Title pages** are 1 to 10 pages of BRF. `{volume}` and `{volumes}` in them are sent as the
  volume's number and how many there are, and `{from}` and `{to}` as its first and last print pages.
  Any other brace is refused. A number is `#` and then A to J for the digits 1 to 9 and 0, so 10 is
  `#AJ`. To use `{from}` or `{to}`, give each print page that isn't all digits a label of 1 to 20
  cells, as in `"labels":[{"number":"xii","braille":"XII"}]`.
- **For a spine's label,** each volume of a job that's started or shown has its `title_sheets`, its
  `print_from` and `print_to` as they were uploaded, or null, and the `chapters` that start in it.
- **Sheets** count from 1 in each volume or passage, and are listed as in `3,7-9,20-`. A volume's
  title sheets are its first, and count as any other does. A download's `x-sheets` header says which
  ones it has, and those are the numbers to report. `x-sides` says how to set the embosser. To get
  some of a passage's `sheets` again, give its `x-sides` as `sides`.
- **Downloads and changes** refuse a query name that they don't take, with 400 `unknown_name` and
  the first such name as the `field`. A change is any request to add, change or remove a book, its
  title pages, a branch or a job, including a report or a move. A passage takes the five names
  above, in lower case, and the rest take none. Other routes ignore such a name.
- **A body** on a download, or on removing a book, its title pages or a job, gets 400 with the field
  `body`, unless it has no bytes. If a query name is at fault too, that's said first.
- **A move** doesn't divide the book again. So the new branch has to fit the book's format, emboss
  the same number of sides and bind the job's thickest volume, or the move gets 409.
- **Searches** find any part of a title, in any case and any digits, with or without its hamzas and
  vowel marks. So الف ليله finds ألف ليلة وليلة. They also allow for the Persian ی and ک, for لا as
  one character, and for pasted direction marks. NOTES.md says which letters count as the same.
- **Lists** take `limit`, and `from`, which is the `next` of the reply before.
- **Retries** of a write are safe for a day with an `idempotency-key` header. Without one, a late
  repeat of a report can mark a sheet as good after it was spoiled. A reply of over 1 MiB, as for a
  job of thousands of volumes, isn't kept, so its repeat gets 409 `already_done`.
- **Refusals** are JSON, with an `error` and a `message`. A book that doesn't suit the branch gets
  409, with `too_wide`, `too_long`, `too_thick` or `sides_changed`.

## What's proved

**Options**
- No download is sent, and no book, branch or job is changed, if the request's query has a name that
  isn't one of its options.
- No download is sent if the request has a body of a byte or more. No book, branch or job is changed
  either, unless the route has read that body as its input.
- The lists below are about requests that pass both of those checks. That an empty body passes, that
  a body's unknown field is refused, and which fault is said first are only tested.

**Uploads**
- Within the sizes that NOTES.md gives, an upload is accepted exactly if both of these hold:
  - It has 1 to 10,000 pages of ASCII braille that fit its format, with no carriage return inside a
    line and no form feed before the first page.
  - Its chapters and print pages are in the book and in order, with no print page twice.
- Its pages are stored byte for byte, apart from the form feeds and the file's ending.
- Spaces and line ends after the last form feed never add a page.

**Title pages**
- Title pages that are accepted fit the book's format in every volume of every job. Which ones are
  refused, and with which field, is only tested.
- They're split into pages as an upload is. Ones that begin with a form feed are never accepted, and
  spaces after the last form feed never add a page.
- They're sent as they were set, apart from their markers. Those give the volume's own number, how
  many volumes there are, and its first and last print pages.
- A print page is sent as its label, or else as its digits. In a volume with no print pages, a line
  with `{from}` or `{to}` has no cells.
- A passage has no title pages.

**Volumes**
- A job starts exactly if its book and branch exist, the book fits the branch's paper, and the
  binding limit leaves a sheet for the book after its title sheets. It starts with every sheet still
  needed.
- It gets the fewest volumes that can be bound with their title sheets. Not counting those sheets,
  each volume is within a quarter of the average, rounded outward to a sheet. Only a chapter may
  start a volume on the back of a sheet.
- Of the divisions that keep those rules, it gets one that ends the fewest volumes inside a chapter,
  and of those, the most even.
- After their title sheets, a job's volumes have every page of its book once, in order, and are
  otherwise blank. On double-sided paper, odd pages are fronts.

**Downloads and reports**
- A download has exactly the sheets that were asked for: the whole volume, the ones still needed, or
  the ones listed.
- Its pages are the stored ones, unchanged but for a title page's markers. All that's added is a
  form feed after each side, and an empty line on a blank side.
- A sheet has the same front and back whichever others are sent with it, for as long as its job
  lasts, wherever it's moved, and whatever happens to its branch's limits or its book's title pages.
- No file is made for a branch whose lines or pages are smaller than the book's format, or from a
  job whose branch now embosses a different number of sides. A volume that's now too thick is only
  sent as replacements, though those may list all of its sheets. Nothing else refuses a volume that
  exists, or a valid list of its sheets.
- A volume that needs no sheets has none remaining, and asking for them is never refused, whatever
  its branch's limits.
- A passage has every braille page that its print pages are on, and no extra page at either end. It's
  sent, whole or as any valid list of its sheets, if the book has those print pages in that order,
  and the book and the request's `sides` suit the branch.
- Asking again for some of a passage's sheets gets the same pages or a refusal, whatever happens to
  the branch.
- A report is accepted exactly if its lists are of that volume's sheets. It marks those sheets and
  no others.
- A list such as `3,7-9,20-` is read as exactly the sheets that it names, and a list that the
  library writes reads back as the same sheets.

**Moves**
- A job is moved exactly if it and the branch exist, and that branch fits its book, embosses the
  same number of sides and can bind each volume. It may always stay where it is.
- A move changes that job's branch, and nothing else in it or in any other job. One that's refused,
  or is to the same branch, changes nothing.
- Straight after a move to another branch, each volume's remaining sheets can be downloaded, and
  they're exactly the ones that it needed before.

**Searches**
- A title matches if it has the words as they were typed, apart from case, the spaces around them,
  and whether a letter was one character or two. Listing the books that match is only tested.
- Allowing for look-alike and unseen characters never loses a match that there'd be without it.

**Saved data, for every route**
- A book is added and removed whole, and only its title pages ever change. Its pages fit its format,
  and its chapters and print pages are in order.
- Only a book's uploader or a librarian changes its title pages or removes it. What's proved is that
  no route skips the check for this. That the check lets just those people through is only tested.
- A job keeps its book, its volumes, and the title pages that its book had when it began, or none.
- Its volumes cover the book, and each sheet is marked as either embossed or needed.
- A job is at one branch, which exists. When it began there or was moved there, the branch could
  bind each volume with its title sheets.
- No change both moves a job and alters its marks.
- While any of a job's sheets stands as embossed, nobody but a librarian removes it.

## Where the proofs stop

- Apart from those checks of its options, they begin after a request's fields are read. They end at
  a download's body. Each handler's few lines that pass the fields on are only tested, as are
  headers such as `x-sheets`, JSON replies, and which error a refusal gives.
- They're about requests that don't panic or run past the server's limits. Dividing a book is proved
  never to panic, and always to find a division.
- That no route but a report marks a sheet, as embossed or as needed again, is only tested.
- Reading a print page's number is only tested: which numbers count as the same, and which digit a
  title page gives for an Arabic or Persian one.
- Which other spellings a search finds, and that it finds no more, is only tested.
- They take Stet's store on trust. They also trust Stet to say when two texts differ only in case,
  or in how a letter was typed.
- They start from an empty library. A job's volumes and marks are checked against each other as it's
  loaded, but nothing else checks the rows that are already saved.

## What's only checked on every change

That only a librarian changes a branch, and that an operator can't add or remove a book.

## What's only tested

- The whole server, against a model of a job that moves and whose branch's limits and book's title
  pages change, and against an embosser that's interrupted at random.
- The fields for a spine's label, and that a book's title pages are shown as they were set.
- That any of the staff may remove a job that needs all of its sheets, and a librarian any job.
- Accounts and each route's roles, and the lists of books, jobs and branches. That includes where a
  moved job is listed.
- Requests made at the same time, retries, crashes and disk faults, and a book of 10,000 pages with
  ten title pages and 20,000 labels.
