// Compares the server with a plain model, as a job moves, and its branch's limits and its book's
// title pages change. The claims stop short of the handlers, the headers and the JSON, so this
// looks at those.
import json
import server/scenarios { Reply, TestClient, kill, start }
import ./access { Role }
import ./paper { Sides }
import ./scenes {
  add_book, conflict, hire, job_path, librarian, limits_json, print_page, set_title, sides_in,
  start_job, test_book, with_server,
}
import ./sheet_list

with scenarios

type BookSize = Int where 1 <= it <= 16
type Binding = Int where 1 <= it <= 5
type TitleSize = Int where 0 <= it <= 3
type Choice = Int where 0 <= it <= 7
type Paper = fitting | too_wide | too_long

// The limit has room for the thickest volume and its title sheets.
type Limit = Int where 1 <= it <= 8
data Branch { sides: Sides, max_sheets: Limit, paper: Paper }

// Where a print page starts. They're numbered from 1.
data PrintStart { page: BookSize, at_top: Bool }

// Volumes and sheets are chosen by a number that wraps around, so that most of them exist.
type Step =
  | set_limits(Branch)
  | set_binding(Binding)
  | report(volume: Choice, embossed: List<Choice>, spoiled: List<Choice>)
  | replace(volume: Choice, sheets: List<Choice>)
  | retitle(TitleSize)
  | move(Branch)
  | move_to_binder(Limit)  // The other branch has the job's paper and sides, and this limit.
  | stay
  | restart

// `sheets` has what was on each sheet when the job began, as `sides_in` shows it.
data ModelVolume { path: Text, sheets: List<Text>, good: Set<Int> = Set() }

fn ModelVolume.all(self) -> List<Int> { List.filled_by(@sheets.size, index => index + 1) }
fn ModelVolume.needed(self) -> List<Int> { @all().filter(sheet => not @good.has(sheet)) }

fn ModelVolume.chosen(self, choices: [Choice]) -> List<Int> {
  choices.map(choice => 1 + choice % @sheets.size)
}

fn model_sheets(first: Int, last: Int, sides: Sides) -> List<Text> {
  List
    .filled_by(16, index => index + 1)
    .chunks(sides.per_sheet)
    .map(pages => pages.map(page => if first <= page <= last { "P{page}" } else { "-" }).join(" "))
    .filter(sheet => sheet.contains("P"))
}

// Puts drawn starts in the book and in order. Only the first on a page can be at its top.
fn print_starts(drawn: [PrintStart], page_count: BookSize) -> List<PrintStart> {
  pages = drawn.map(each => min(each.page, page_count)).sorted()
  List.filled_by(pages.size, at => PrintStart {
    page: pages[at],
    at_top: drawn[at].at_top and not pages[..at].has(pages[at]),
  })
}

// Returns the print pages that a reader meets on these pages.
fn print_numbers(starts: [PrintStart], first: Int, last: Int) -> List<Int> {
  var met = List<Int>(), current = 0
  for page in 1..=last {
    is_fresh = starts.any(each => each.page == page and each.at_top)
    if page >= first and current > 0 and not is_fresh { met.push(current) }
    for _ in 0..starts.count(each => each.page == page) {
      current += 1
      if page >= first { met.push(current) }
    }
  }

  met
}

// These pages begin with the letter. If there are none, the book's are removed.
fn save_title(client: TestClient, book_id: Str, letter: Str, size: TitleSize) {
  if size == 0 {
    expect client.delete("/books/{book_id}/title-pages").status() == 204
  } else {
    pages = List.filled_by(size, i => "{letter}{i}\{volume}/\{volumes}\r\n\{from}-\{to}\r\n")
    expect set_title(client, book_id, pages.join("\u{c}")).status() == 200
  }
}

fn in_braille(number: Int) -> Text {
  "#" + "{number}".bytes.map(digit => "JABCDEFGHI"[digit - '0']).utf8_lossy()
}

fn model_title(size: TitleSize, number: Int, volumes: Int, met: [Int], sides: Sides) -> List<Text> {
  line = if met.is_empty() {
    ""
  } else {
    "\r\n{in_braille(met[0])}-{in_braille(met[met.size - 1])}"
  }

  List
    .filled_by(size.round_up(sides.per_sheet), i => {
      if i < size { "T{i}{in_braille(number)}/{in_braille(volumes)}{line}" } else { "-" }
    })
    .chunks(sides.per_sheet)
    .map(pages => pages.join(" "))
}

fn save_branch(client: TestClient, name: Str, branch: Branch) {
  cells = if branch.paper is :too_wide { 39 } else { 40 }
  lines = if branch.paper is :too_long { 24 } else { 25 }
  expect client.put(
    "/branches/{name}",
    limits_json(branch.sides.name, branch.max_sheets, cells, lines),
  ).status() is 200 | 201
}

// Gives the other branch these limits, and returns whether it took the job.
fn try_move(
  client: TestClient,
  job: Str,
  volumes: [ModelVolume],
  sides: Sides,
  name: Str,
  branch: Branch,
) -> Bool {
  save_branch(client, name, branch)
  reply = client.post("{job}/move", json.object().put("branch", name).finish())
  code = if branch.paper is not :fitting {
    branch.paper.name
  } else if branch.sides != sides {
    "sides_changed"
  } else if volumes.any(volume => volume.sheets.size > branch.max_sheets) {
    "too_thick"
  } else {
    expect reply.status() == 200 and reply.body == client.get(job).body
    return true
  }

  expect conflict(reply) == code
  false
}

fn written(sheets: [Int]) -> Text { sheets.map(sheet => "{sheet}").join(",") }

// `is_bound` is false for replacements, which the binding limit doesn't stop.
fn check_file(
  file: Reply,
  volume: ModelVolume,
  wanted: [Int],
  is_bound: Bool,
  sides: Sides,
  branch: Branch,
) {
  if wanted.is_empty() {
    expect file.status() == 204
  } else if branch.sides != sides {
    expect conflict(file) == "sides_changed"
  } else if is_bound and volume.sheets.size > branch.max_sheets {
    expect conflict(file) == "too_thick"
  } else if branch.paper is not :fitting {
    expect conflict(file) == branch.paper.name
  } else {
    in_order = volume.all().filter(sheet => wanted.has(sheet))
    expect sides_in(file) == in_order.map(sheet => volume.sheets[sheet - 1]).join(" ")
    expect sheet_list.parse(file.header("x-sheets"), volume.sheets.size) == in_order
    expect file.header("x-sides") == sides.name
  }
}

test "a job's files and progress agree with a plain model" (
  page_count: BookSize,
  chapter: BookSize,
  sides: Sides,
  max_sheets: Binding,
  title_size: TitleSize,
  first_start: PrintStart,
  other_starts: List<PrintStart>,
  steps: List<Step>,
  remover: Role,
) {
  set_time_limit(2m)
  with_server(() => {
    huda = librarian()
    var here = "giza", there = "maadi", branch = Branch { sides, max_sheets, paper: :fitting }
    save_branch(huda, here, branch)
    starts = print_starts([first_start] + other_starts.first_items(20), page_count)
    listed =
      List.filled_by(starts.size, at => print_page("{at + 1}", starts[at].page, starts[at].at_top))
    book_id = add_book(huda, test_book("Miramar", page_count, [min(chapter, page_count)], listed))

    // With title pages, the book is divided as it is without them for a lower limit.
    untitled = start_job(huda, book_id)
    save_title(huda, book_id, "T", title_size)
    title_sheets = title_size.ceil_div(sides.per_sheet)
    branch.max_sheets += title_sheets
    save_branch(huda, here, branch)
    started = start_job(huda, book_id)
    job = job_path(started)
    other_copy = start_job(huda, book_id)

    volume_count = untitled.int_at("volumes.size")
    expect started.int_at("volumes.size") == volume_count
    var volumes = List.filled_by(volume_count, i => {
      first = untitled.int_at("volumes.{i}.first_page")
      last = untitled.int_at("volumes.{i}.last_page")
      met = print_numbers(starts, first, last)
      for (field, expected) in [
        ("first_page", "{first}"),
        ("last_page", "{last}"),
        ("title_sheets", "{title_sheets}"),
        ("print_from", if met.first() is some(number) { "\"{number}\"" } else { "null" }),
        ("print_to", if met.last() is some(number) { "\"{number}\"" } else { "null" }),
        ("chapters", if first <= min(chapter, page_count) <= last { `["Chapter"]` } else { "[]" }),
      ] {
        expect started.json_at("volumes.{i}.{field}") == expected
      }

      ModelVolume {
        path: "{job}/volumes/{i + 1}",
        sheets: model_title(title_size, i + 1, volume_count, met, sides)
          + model_sheets(first, last, sides),
      }
    })

    var current = 0
    for step in steps.first_items(10) {
      match step {
        :set_limits(limits) => {
          branch = limits
          save_branch(huda, here, branch)
        }
        :set_binding(binding) => {
          branch = Branch { sides, max_sheets: binding, paper: :fitting }
          save_branch(huda, here, branch)
        }
        :report(choice, embossed, spoiled) => {
          current = choice % volumes.size
          edit volume = volumes[current]
          body = json.object()
            .put("embossed", written(volume.chosen(embossed)))
            .put("spoiled", written(volume.chosen(spoiled)))
            .finish()
          volume.good.extend(volume.chosen(embossed))
          for sheet in volume.chosen(spoiled) { _ = volume.good.swap_remove(sheet) }
          needed = huda.post("{volume.path}/reports", body).text_at("needed")
          expect sheet_list.parse(needed, volume.sheets.size) == volume.needed()
        }
        :replace(choice, sheets) => {
          current = choice % volumes.size
          volume = volumes[current]
          wanted = volume.chosen(sheets[..] + [choice])
          check_file(
            huda.get("{volume.path}/sheets/{written(wanted)}"),
            volume,
            wanted,
            false,
            sides,
            branch,
          )
        }
        :retitle(size) => save_title(huda, book_id, "U", size)
        :move(limits) => if try_move(huda, job, volumes, sides, there, limits) {
          swap(edit here, edit there)
          branch = limits
        }
        :move_to_binder(limit) => {
          limits = Branch { sides, max_sheets: limit, paper: :fitting }
          if try_move(huda, job, volumes, sides, there, limits) {
            swap(edit here, edit there)
            branch = copy limits
          }
        }
        :stay => {
          stayed = huda.post("{job}/move", json.object().put("branch", here).finish())
          expect stayed.status() == 200 and stayed.text_at("branch") == here
        }
        :restart => {
          kill()
          start([])
        }
      }

      volume = volumes[current]
      check_file(huda.get(volume.path), volume, volume.all(), true, sides, branch)
      check_file(huda.get("{volume.path}/remaining"), volume, volume.needed(), true, sides, branch)
    }

    shown = huda.get(job)
    expect shown.text_at("branch") == here
    for name in [here, there] {
      expect huda.get("/jobs?branch={name}").contains(started.text_at("id")) == (name == here)
    }

    expect shown.int_at("sheets_needed") == volumes.sum(volume => volume.needed().size)
    for i, volume in volumes {
      expect shown.int_at("volumes.{i}.number") == i + 1
        and shown.int_at("volumes.{i}.sheets") == volume.sheets.size
      expect sheet_list.parse(shown.text_at("volumes.{i}.needed"), volume.sheets.size)
        == volume.needed()
    }

    may_remove = remover is :librarian or volumes.all(volume => volume.needed() == volume.all())
    removal = hire(huda, "omar", remover.name).delete(job)
    if may_remove {
      expect removal.status() == 204 and huda.get(job).status() == 404
    } else {
      expect removal.status() == 403 and huda.get(job).body == shown.body
    }

    expect huda.get(job_path(other_copy)).body == other_copy.body
  })
}
