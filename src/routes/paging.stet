// What the routes that list things have in common.
import server/http

type PageSize = Int where 1 <= it <= 500

const default_size = 100

// `cursor` is the `next` of the page before.
pub data Paging is http.Query { cursor: Text = "", limit: PageSize = default_size }
