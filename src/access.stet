// Who may do what. A role includes those below it, and all staff may read everything.
import json { Json }
import server/verbs
import ./book { Book }
import ./job { Job }

// The ranks are saved with the accounts, so they can't be renumbered.
pub const operator = 0
pub const transcriber = 1
pub const librarian = 2

pub table Role | rank: Int {
  operator     | operator
  transcriber  | transcriber
  librarian    | librarian
}

pub Role is Json

pub type Transcriber = verbs.HasRole<Text, transcriber>
pub type Librarian = verbs.HasRole<Text, librarian>

pub fn role_of(rank: Int) -> Role {
  Role.all.first_where(role => role.rank == rank) else panic("only a Role's rank is ever saved")
}

// That's removing it, or setting or removing its title pages.
pub fn may_change_book(user_id: Str, rank: Int, book: Book) -> Bool {
  rank >= librarian or (rank >= transcriber and book.uploaded_by == user_id)
}

pub fn may_remove_job(rank: Int, job: Job) -> Bool {
  rank >= librarian or not job.has_embossed_sheet()
}
