// How a long list is asked for, and how each page of it is sent.
import json { Json }
import server/http
import server/store

pub type PageSize = Int where 1 <= it <= 200

// `from` is the previous page's `next`.
pub data Wanted { from: Text = "", limit: PageSize = 50 }
pub Wanted is http.Query

pub data Listing<T: Owned> { results: List<T>, next: Text? }
pub Listing<T: Json + Owned> is Json { writes_null = true }

pub fn listing<T: Owned>(take page: store.Page<T>) -> Listing<T> {
  Listing { results: page.items, next: page.next }
}
