// The query that every list takes.
import server/http

pub type ListSize = Int where 1 <= it <= 200

// `from` is the `next` of the reply before.
pub data Paging { from: Text = "", limit: ListSize = 50 }
pub Paging is http.Query
