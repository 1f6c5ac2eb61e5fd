// What a caller asks of a list that comes in pages. `from` is the previous page's `next`.
import server/http

pub type PageSize = Int where 1 <= it <= 1_000
pub data PageQuery is http.Query { from: Text = "", limit: PageSize = 100 }
