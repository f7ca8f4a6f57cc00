// Both listings are sent a page at a time.
import json
import server/http

const page_size = 100

// Reading one more item than a page holds shows whether any follow it.
pub const items_to_read = page_size + 1

type Digits = Text where 1 <= it.size <= 10 and it.bytes.all(b => b.is_digit())

pub data Wanted is http.Query { after: Digits = "0" }

pub fn Wanted.start(self) -> Int { @after.to_int() else panic("ten digits fit in an Int") }

// `numbers` has the ids or seqs of up to `items_to_read` items, and `show` gives an item's JSON.
pub fn page<E>(field: Str, numbers: [Int], show: fn(Int) -> Text fails E) -> Text fails E {
  listed = numbers.first_items(page_size)
  next = if numbers.size > page_size { listed.last() } else { none }
  json.object().raw_list(field, listed.map(show)).int("next", next).finish()
}
