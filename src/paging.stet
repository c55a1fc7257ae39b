// The query strings of the routes that send lists.
import server/http

pub type PageSize = Int where 1 <= it <= 1_000

// `from` is the `next` of the page before.
pub data Wanted is http.Query { from: Text = "", limit: PageSize = 100 }

// The first items of a ranking.
pub data Top is http.Query { limit: PageSize = 20 }
