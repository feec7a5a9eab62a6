# Braille Books by the Volume

This is an HTTP service for a library that keeps braille books as files and punches them onto paper
with an embosser. A braille book is usually too thick to bind in one piece, so the service divides
it into volumes that suit each branch's paper and binder. It also keeps track of what has been
embossed, so that after a jam or a power cut, the operator gets just the sheets that are still
needed.

## The words that it uses

- A **BRF** (Braille Ready Format) file is plain text, with one ASCII character for each six-dot
  braille cell and a form feed after each page. Books are uploaded and downloaded in this form.
- A **braille page** is one page of that file. Where it just says "page", this is the kind meant.
- A **sheet** is one piece of paper. It holds one braille page, or two if it's double-sided.
- A **print page** is a page of the printed edition, such as 12 or xii. It often takes several
  braille pages. A **passage** is the braille for a run of print pages.
- A **branch** is a place with an embosser. Its limits are its page size, whether it embosses one
  side or two, and the most sheets that it can bind into a **volume**.
- A **job** is the making of one copy of a book at a branch. It fixes the copy's volumes when it
  starts, and remembers which of their sheets an operator has **reported** as embossed or spoiled.
- **Title pages** are optional braille pages that begin each volume and say which one it is.

Transcribers upload books, operators emboss them, and librarians manage the staff and the branches.

## Running it

Build the server and start it. These two settings make the first librarian's account.

```sh
stet build
LIBRARIAN_NAME=huda LIBRARIAN_PASSWORD='a long password' tmp/main
```

It listens on `HOST` and `PORT` (127.0.0.1:8080), and keeps its data in the folder `DATA` (data/).
On a network, also set `HOSTS` to its names, and put TLS in front of it.

Then run this in another terminal, with curl and jq installed. It uploads a book of ten pages,
starts a job for it, and recovers from an interruption in the first volume.

```sh
cd "$(mktemp -d)"
url=http://127.0.0.1:8080
token=$(curl -s $url/login --json '{"name":"huda","password":"a long password"}' | jq -r .token)
api() { route=$1; shift; curl -sS --fail-with-body -H "Authorization: Bearer $token" "$url$route" "$@"; }

api /branches/giza -X PUT --json '{"cells_per_line":40,"lines_per_page":25,"sides":"double","max_sheets":3}'

for letter in A B C D E F G H I J; do printf ',PAGE %s\r\n\f' $letter; done > book.brf
book=$(jq -n --rawfile braille book.brf '{
  title: "الأيام", format: {cells_per_line: 40, lines_per_page: 25}, braille: $braille,
  chapters: [{title: "One", page: 1}, {title: "Two", page: 7}],
  print_pages: [{number: "1", page: 1}, {number: "2", page: 4}, {number: "3", page: 7, at_top: true}]
}' | api /books --json @- | jq -r .id)

job=$(api /jobs --json "{\"book\":\"$book\",\"branch\":\"giza\"}" | jq -r .id)
api /jobs/$job                                      # two volumes: pages 1-6 and 7-10
api /jobs/$job/volumes/1 -o volume.brf

# The embosser stops after two sheets, and the first is torn.
api /jobs/$job/volumes/1/reports --json '{"embossed":"1-2","spoiled":"1"}'
api /jobs/$job/volumes/1/remaining -o rest.brf      # sheets 1 and 3: pages 1, 2, 5 and 6

api /jobs/$job/volumes/2/sheets/2 -o sheet.brf      # pages 9 and 10
api "/books/$book/passage?branch=giza&from=2" -o passage.brf  # a blank front, then pages 4-6

# The embosser breaks down, and another branch finishes the book.
api /branches/maadi -X PUT --json '{"cells_per_line":42,"lines_per_page":27,"sides":"double","max_sheets":6}'
api /jobs/$job/move --json '{"branch":"maadi"}'     # volume 1 still needs sheets 1 and 3

# In later jobs, each volume begins with a title sheet.
api /books/$book/title-pages -X PUT --json '{"braille":"V {volume} OF {volumes}\r\nP {from}-{to}\r\n"}'
```

## Backing it up

A copy of a running server's data may not open. So stop the server with Ctrl-C or SIGTERM, wait for
it to exit, copy the whole folder to a new name, and then start the server again.

```sh
cp -a data ~/library-backup
```

To restore that copy, stop the server, put the copy in place of its data, and start it again.
Whatever was saved after the backup is lost, including reports of embossed and spoiled sheets.

```sh
mv data ~/library-replaced
cp -a ~/library-backup data
```

## Routes

A transcriber may do all that an operator may, and a librarian all that a transcriber may.

| Route | Who | What it does |
|-|-|-|
| `POST /login` | anyone | Takes `name` and `password`, and returns a bearer `token` |
| `POST /logout`, `POST /password` | operator | Ends the session, or swaps `password` for `new_password` |
| `POST /staff` | librarian | Adds someone, with `name`, `password` and `role` |
| `GET /staff`, `DELETE /staff/:id` | librarian | Lists the staff, or removes someone |
| `PUT /branches/:name` | librarian | Sets a branch's limits. `sides` is `single` or `double` |
| `GET /branches` | operator | Lists the branches |
| `POST /books` | transcriber | Uploads a book |
| `DELETE /books/:id` | its uploader, or a librarian | Removes a book that has no jobs |
| `PUT /books/:id/title-pages`, `DELETE /books/:id/title-pages` | its uploader, or a librarian | Sets a book's title pages, from `braille` and any `labels`, or removes them |
| `GET /books?title=`, `GET /books/:id` | operator | Searches the catalog, or shows a book's contents and `title_pages` |
| `GET /books/:id/passage?branch=&from=&to=&sheets=&sides=` | operator | Sends print pages `from` through `to`. The last three are optional |
| `POST /jobs` | operator | Starts one copy of a `book` at a `branch`, and fixes its volumes and title pages |
| `GET /jobs?branch=&book=`, `GET /jobs/:id` | operator | Lists jobs, or shows a job's volumes and what each still needs |
| `POST /jobs/:id/move` | operator | Hands a job to another `branch`, with its volumes and all that's been reported |
| `DELETE /jobs/:id` | operator, or a librarian while any sheet stands as embossed | Removes a job. Keep it while its volumes may need replacements |
| `GET /jobs/:id/volumes/:n` | operator | Sends a whole volume |
| `POST /jobs/:id/volumes/:n/reports` | operator | Records the sheets that were `embossed` or `spoiled` |
| `GET /jobs/:id/volumes/:n/remaining` | operator | Sends the sheets still needed, or 204 if there are none, whatever the branch's limits |
| `GET /jobs/:id/volumes/:n/sheets/:list` | operator | Sends replacements for these sheets |
| `GET /healthz` | anyone | Says that the server is up |

- **A book's** chapters and print pages each have a `page`, which is the braille page on which they
  start, counting from 1. Set `at_top` if a print page starts a fresh braille page. Otherwise a
  passage that ends with the one before includes that braille page too.
- **Braille that begins with a form feed** gets 400 with the field `braille`. Remove that form feed,
  or put an empty line before it for a blank page. If only spaces and line ends follow the last form
  feed, with or without a final Ctrl-Z, they're dropped. Both rules apply to title pages too.
- **Title pages** are 1 to 10 pages of BRF. `{volume}` and `{volumes}` in them are sent as the
  volume's number and how many there are, and `{from}` and `{to}` as its first and last print pages.
  Any other brace is refused. A number is `#` and then A to J for the digits 1 to 9 and 0, so 10 is
  `#AJ`. To use `{from}` or `{to}`, give each print page that isn't all digits a label of 1 to 20
  cells, as in `"labels":[{"number":"xii","braille":"XII"}]`. A passage never has title pages.
- **Volumes** are as few as the branch can bind, counting their title sheets. Not counting those,
  one may be up to a quarter thinner or thicker than the average, in order to end with a chapter.
  Cutting fewer chapters comes before making the volumes even. Inside a chapter, one ends only
  between sheets.
- **For a spine's label,** each volume of a job that's started or shown has its `title_sheets`, its
  `print_from` and `print_to` as they were uploaded, or null, and the `chapters` that start in it.
- **Sheets** count from 1 in each volume or passage, and are listed as in `3,7-9,20-`. A volume's
  title sheets are its first, and count as any other does. A download's `x-sheets` header says which
  ones it has, and those are the numbers to report. `x-sides` says how to set the embosser. To get
  some of a passage's `sheets` again, you have to give its `x-sides` as `sides`.
- **Downloads and changes** refuse a query name that they don't take, with 400 `unknown_name` and
  the first such name as the `field`. A change is any request to add, change or remove a book, its
  title pages, a branch or a job, including a report or a move. A passage takes the five names
  above, in lower case, and the rest take none. Other routes ignore such a name.
- **A body** on a download, or on removing a book, its title pages or a job, gets 400 with the field
  `body`, unless it has no bytes. If a query name is at fault too, that's said first.
- **If a branch's limits change,** its jobs keep their volumes. Their downloads are refused while
  the book doesn't fit, or the branch embosses a different number of sides. A volume that's now too
  thick may already be bound, so its replacements are still sent, even all of them, as with
  `sheets/1-`.
- **A move** doesn't divide the book again. So the new branch has to fit the book's format, emboss
  the same number of sides and bind the job's thickest volume, or the move gets 409.
- **Searches** find any part of a title, in any case and any digits, with or without its hamzas and
  vowel marks. So الف ليله finds ألف ليلة وليلة. They also allow for the Persian ی and ک, for لا as
  one character, and for pasted direction marks. NOTES.md says which letters count as the same. A
  title is always shown as it was uploaded.
- **Lists** take `limit`, and `from`, which is the `next` of the reply before.
- **Retries** of a write are safe for a day with an `idempotency-key` header, within the limits
  below. Without one, a late repeat of a report can mark a sheet as good after it was spoiled. A
  reply of over 1 MiB, as for a job of thousands of volumes, isn't kept, so its repeat gets 409
  `already_done`.
- **Refusals** are JSON, with an `error` and a `message`. A book that doesn't suit the branch gets
  409, with `too_wide`, `too_long`, `too_thick` or `sides_changed`.

## Limits

- An `idempotency-key` belongs to one person. If a colleague repeats a report with the same key, it
  runs again, and can hide a sheet that has been spoiled since.
- A retry of `POST /staff` with its key gets 409 `already_done`, and the person is added only once.
- `curl -OJ` saves an Arabic title as underscores, so name the file with `-o`.
- No route resets a password or changes a role. Someone who's removed and added again is a new
  person, so only a librarian can change their old books.
- A list of sheets takes only Western digits, though a print page's number may be in Arabic ones.

## What's proved

`stet prove` shows that these hold for every request that doesn't panic or run past the server's
limits. Apart from the one about options, they begin once a request's fields have been read. They
start from an empty library, and trust Stet's store and its Unicode functions.

- **Uploads.** Within the sizes in NOTES.md, a book is accepted exactly if it's ASCII braille that
  fits its format, it doesn't begin with a form feed, and its chapters and print pages are in the
  book and in order, with no print page twice. Its pages are stored byte for byte, and never change.
- **Volumes.** A job's volumes have every page of its book once, in order, with odd pages on the
  fronts of double-sided sheets. They're divided as described above, with the quarter rounded
  outward to a sheet, and each can be bound at the branch where the job starts.
- **Downloads.** A file has exactly the sheets that were asked for, with their stored pages
  unchanged but for a title page's markers. A sheet has the same front and back for as long as its
  job lasts. No file is made for a branch that the book doesn't fit, and a volume that's too thick
  is only sent as replacements.
- **Passages.** A passage has every braille page that its print pages are on, and no extra page at
  either end. Asking again for some of its sheets gets the same pages or a refusal.
- **Title pages.** Those that are accepted fit the book's format in every volume. Their markers give
  the volume's own number, how many volumes there are, and its first and last print pages.
- **Reports.** A report marks the sheets that it lists and no others. The remaining sheets are
  exactly those that aren't marked as embossed. While a job has an embossed sheet, nobody but a
  librarian removes it.
- **Moves.** A move changes that job's branch and nothing else. Straight afterward, a new branch can
  download exactly the sheets that were still needed.
- **Good requests.** A job, a move or a volume's download is accepted if all that it names exists,
  any list of sheets is valid, and the branch can emboss and bind it. So is any valid report of a
  volume's own sheets.
- **Options.** No download is sent, and no book, branch or job is changed, if the request has a
  query name that the route doesn't take, or a body that it doesn't read.
- **Searches.** A title matches if it has the words as they were typed, apart from case.

## What's only tested

`stet test --scripts` tries these, but nothing proves them.

- Reading a request's fields and passing them on is only tested, as are headers such as `x-sheets`,
  JSON replies such as the lists and a spine's label, and which error a refusal gives.
- Accounts are only tested, as is who may use each route or change a book. The server also checks on
  every change that only a librarian changes a branch, and that no operator adds or removes a book.
- Only tests show that no route but a report marks a sheet.
- Only tests say which title pages are refused, which print page numbers count as the same, which
  digit a title page gives for an Arabic or Persian one, and which other spellings a search finds.
- Requests made at the same time, retries, crashes, disk faults and the largest book are only
  tested.
