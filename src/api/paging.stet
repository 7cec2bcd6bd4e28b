// Lists are sent in pages. A page's `next` is the `from` of the one that follows.
import json { Json }
import server/http
import server/store

pub type PageSize = Int where 1 <= it <= 200

pub data Paging { from: Text = "", limit: PageSize = 50 }
pub Paging is http.Query

pub data Page<Item> { items: List<Item>, next: Text? }
pub Page<Item: Json> is Json { writes_null = true }

pub fn Page.new<Item: Owned>(take page: store.Page<Item>) -> Page<Item> {
  Page { items: page.items, next: page.next }
}
