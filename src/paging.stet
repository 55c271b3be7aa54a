// How a list is asked for and sent, a page at a time.
import json { Json }
import server/http

pub type PageSize = Int where 1 <= it <= 200
pub data Wanted is http.Query { cursor: Text = "", limit: PageSize = 50 }

// `next` is the following page's cursor, and is left out of the last page.
pub data Page<Item> { items: List<Item>, next: Text? }

pub Page<Item: Json> is Json
