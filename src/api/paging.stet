// Pages of a list that's worked out afresh for each request, and so has no key to resume from.
import server/http

// Each entry in a machine's order takes a forecast, so pages are small.
type PageSize = Int where 1 <= it <= 20

pub data Page is http.Query { skip: Size = 0, limit: PageSize = 10 }

pub fn Page.cut_from<T>(self, items: [T]) -> [T] {
  items[min(@skip, items.size)..].first_items(@limit)
}
