// The query of a list that's sent a page at a time.
import server/http

pub type PageSize = Int where 1 <= it <= 1_000

// `from` is the `next` of the page before.
pub data Paging { from: Text = "", limit: PageSize = 200 }
pub Paging is http.Query
