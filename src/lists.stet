// Puts a list in one standard order, so that the order it was gathered in can't affect a report.

pub fn distinct_in_order<T: Ordered + Copy>(take items: List<T>) -> List<T> {
  claim result.strictly_sorted((a, b) => a < b)
  claim every item: T { result.has(item) == (old items).has(item) }

  // The items are totally ordered, so sorting puts any repeats side by side.
  prove every a in items {
    every b in items { not (a < b and b < a) }
  }

  prove every a in items {
    every b in items { a < b or b < a or a == b }
  }

  prove every a in items {
    every b in items {
      every c in items { not (a < c) or a < b or b < c }
    }
  }

  items.sort()
  items.dedup()
  items
}
