// The shape of every list's query and reply.
import json { Json }
import server/http

pub type PageSize = Int where 1 <= it <= 200

// `from` is the `next` of the page before.
pub data Wanted { from: Text = "", limit: PageSize = 50 }
pub Wanted is http.Query

pub data ListPage<T> { items: List<T>, next: Text? }
pub ListPage<T: Json> is Json { writes_null = true }
