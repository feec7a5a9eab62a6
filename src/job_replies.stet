// How a job and its volumes are shown, as JSON.
import format
import json { Json }
import ./book { Contents }
import ./job { Job }
import ./paper { Sides }
import ./print_pages
import ./sheet_list
import ./state { State }
import ./volume { Volume }

pub data Summary is Json {
  id: Text,
  book: Text,
  branch: Text,
  sides: Sides,
  sheets_needed: Int,
  created_at: Moment,
}

pub data VolumeReply is Json {
  number: Int,
  first_page: Int,
  last_page: Int,
  sheets: Int,
  needed: Text,
}

// A volume, and what goes on its spine's label.
pub data VolumeDetails {
  volume: format.Flat<VolumeReply>,
  title_sheets: Int,
  print_from: Text?,
  print_to: Text?,
  chapters: List<Text>,
}

pub VolumeDetails is Json { writes_null = true }

pub data Details is Json { job: format.Flat<Summary>, volumes: List<VolumeDetails> }

pub fn summary(id: Str, job: Job) -> Summary {
  Summary {
    id,
    book: job.book_id,
    branch: job.branch,
    sides: job.sides,
    sheets_needed: job.volumes.sum(volume => volume.needed().size),
    created_at: job.created_at,
  }
}

pub fn volume_reply(number: Int, volume: Volume) -> VolumeReply {
  VolumeReply {
    number,
    first_page: volume.span.first,
    last_page: volume.span.last,
    sheets: volume.sheet_count(),
    needed: sheet_list.text(volume.needed()),
  }
}

fn volume_details(job: Job, number: Int, contents: Contents) -> VolumeDetails {
  volume = job.volumes[number - 1]
  ends = print_pages.ends_on(contents.print_pages, volume.span)
  VolumeDetails {
    volume: format.Flat(volume_reply(number, volume)),
    title_sheets: job.title_sheets,
    print_from: ends.map(((first, _)) => contents.print_pages[first].number),
    print_to: ends.map(((_, last)) => contents.print_pages[last].number),
    chapters: contents.chapters_in(volume.span).map(chapter => chapter.title),
  }
}

pub fn details(state: State, id: Str, job: Job) -> Details {
  contents = state.contents_of(job.book_id)
  volumes = List.filled_by(job.volumes.size, index => volume_details(job, index + 1, contents))
  Details { job: format.Flat(summary(id, job)), volumes }
}
