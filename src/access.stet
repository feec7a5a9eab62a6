// Who may do what. A role includes those below it, and all staff may read everything.
import server/verbs

pub const librarian = 2

pub type Librarian = verbs.HasRole<Text, librarian>
