// Every listing is sent a page at a time.
import json
import server/http

const page_size = 100

// Reading one more item than a page holds shows whether any follow it.
pub const items_to_read = page_size + 1

type Digits = Text where 1 <= it.size <= 10 and it.bytes.all(b => b.is_digit())

pub data Wanted is http.Query { after: Digits = "0" }

pub fn Wanted.start(self) -> Int { @after.to_int() else panic("ten digits fit in an Int") }

// `number` is an id or a seq.
pub data Item { number: Int, json: Text }

// Makes a page of up to `items_to_read` items.
pub fn page(field: Str, items: [Item]) -> Text {
  listed = items.first_items(page_size)
  next = if items.size > page_size { listed.last()?.number } else { none }
  json.object().raw_list(field, listed.map(item => item.json)).int("next", next).finish()
}
