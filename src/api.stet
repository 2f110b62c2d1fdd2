// The inputs and replies that several routes share.
import error
import json { Json }
import time
import server/http
import server/store
import ./kitchen { Name }

pub fn valid_name(name: Str) -> Name {
  error.check_field("name", Name.of(name), "must be 1 to 64 of a-z, 0-9, - and _")
}

// An offset can put a time outside the years 0 to 9999, and no client could then read it back.
pub fn valid_time(at: Moment) -> Moment {
  error.check(time.parse("{at}") is not none, "a time must be in the years 0 to 9999 in UTC")
  at
}

pub type PageSize = Int where 1 <= it <= 200
pub data Paging is http.Query { from: Text = "", limit: PageSize = 50 }

// One page of a list. `next` is the `from` of the following page.
pub data Listing<T> { items: List<T>, next: Text? }
pub Listing<T: Json> is Json { writes_null = true }

pub fn listing<T: Owned>(take page: store.Page<T>) -> Listing<T> {
  Listing { items: page.items, next: page.next }
}
