// What starting a job, moving it and reporting its sheets each save, and when they're refused.
import error
import ./embosser
import ./job { Job }
import ./refusals
import ./sheet_list { is_list, names }
import ./state { State }
import ./title_pages
import ./volume { Volume }

pub fn start_job(edit state: State, id: Str, book_id: Str, branch: Str, now: Moment) -> Job {
  // A job is started if the book fits the branch and its title pages leave room, with the best
  // division for the room that's left.
  spec titled_with = (old state).title_pages.row(book_id)?.template
  claim succeeds
    == ((old state).books.row(book_id) is some(book)
      and (old state).branches.row(branch) is some(limits)
      and embosser.fits(book.format, limits)
      and title_pages.title_sheets(titled_with, limits.sides) < limits.max_sheets)
  claim if succeeds {
    state.jobs.row(id) == result
      and result.book_id == book_id
      and result.branch == branch
      and state.books.row(book_id) is some(book)
      and state.branches.row(branch) is some(limits)
      and state.contents.row(book_id) is some(contents)
      and result == Job(
        book_id,
        book,
        contents.chapters,
        branch,
        limits,
        title_pages.title_sheets(titled_with, limits.sides),
        now,
      )
      and if titled_with is not none { state.job_title_pages.row(id) == titled_with }
  }

  book = state.books.get(book_id) else fail error.not_found("there's no such book")
  limits = state.branches.get(branch) else fail refusals.no_such_branch()
  embosser.check_fit(book.format, limits)
  template = state.title_pages.get(book_id)?.template
  title_sheets = title_pages.title_sheets(template, limits.sides)
  embosser.check_room(title_sheets, limits)

  chapters = state.contents_of(book_id).chapters
  job = Job(book_id, book, chapters, branch, limits, title_sheets, now)
  state.jobs.insert(id, job)
  if template is some(found) { state.job_title_pages.insert(id, found) }
  job
}

// Returns the job as it's saved.
pub fn move_job(edit state: State, id: Str, branch: Str) -> Job {
  // A job may always stay where it is, and may go to any branch that can emboss and bind it.
  claim succeeds
    == ((old state).jobs.row(id) is some(job)
      and (job.branch == branch
        or ((old state).branches.row(branch) is some(limits)
          and (old state).books.row(job.book_id) is some(book)
          and embosser.fits(book.format, limits)
          and job.sides == limits.sides
          and every volume in job.volumes { volume.is_good.size <= limits.max_sheets })))

  // Only this job's branch changes. Its volumes, with their marks, are as they were.
  claim identical(state, State { ..old state, jobs: state.jobs })
  claim state.jobs.differs_only_at((old state).jobs, id)
  claim if fails or (old state).jobs.row(id)?.branch == branch { identical(state, old state) }
  claim if succeeds {
    (old state).jobs.row(id) is some(earlier)
      and state.jobs.row(id) == result
      and result.branch == branch
      and result.has_same_sheets(earlier)
      and result.volumes == earlier.volumes
      and result.created_at == earlier.created_at
  }

  var job = error.found(state.jobs.get(id))
  if job.branch == branch { return job }

  // The volumes can't be divided again, so the new branch has to take them as they are.
  limits = state.branches.get(branch) else fail refusals.no_such_branch()
  book = state.books.get(job.book_id) else panic("a job's book is kept")
  embosser.check_fit(book.format, limits)
  embosser.check_sides(job.sides, limits)
  for volume in job.volumes { embosser.check_binding(volume.sheet_count(), limits) }

  job.move_to(branch)
  state.jobs.put(id, job)
  job
}

// Returns the volume as it's saved.
pub fn save_report(edit state: State, id: Str, number: Int, embossed: Str, spoiled: Str) -> Volume {
  // A report is accepted if its lists are the volume's sheets.
  claim succeeds
    == ((old state).jobs.row(id) is some(job)
      and job.volume(number) is some(volume)
      and is_list(embossed, volume.is_good.size)
      and is_list(spoiled, volume.is_good.size))

  // The sheets that it names are marked, and no others, in this job or another.
  claim state.jobs.differs_only_at((old state).jobs, id)
  claim if succeeds {
    (old state).jobs.row(id) is some(earlier)
      and state.jobs.row(id) is some(later)
      and later.has_same_sheets(earlier)
      and later.branch == earlier.branch
      and later.volume(number) == result
      and every at, volume in earlier.volumes {
        every index, was_good in volume.is_good {
          is_embossed = at + 1 == number and names(embossed, index + 1, volume.is_good.size)
          is_spoiled = at + 1 == number and names(spoiled, index + 1, volume.is_good.size)
          later.volumes[at].is_good[index] == ((was_good or is_embossed) and not is_spoiled)
        }
      }
  }

  var job = error.found(state.jobs.get(id))
  sheet_count = error.found(job.volume(number)).sheet_count()
  embossed_sheets = sheet_list.from_request("embossed", embossed, sheet_count)
  spoiled_sheets = sheet_list.from_request("spoiled", spoiled, sheet_count)

  job.report(number, embossed_sheets, spoiled_sheets)
  state.jobs.put(id, job)
  job.volumes[number - 1]
}
