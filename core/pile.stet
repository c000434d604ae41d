// A list in order of rank, which puts off sorting what arrives out of order until that's needed.

import ./stamps { Ranked }

// `sorted` is oldest first, and `loose` is in no order.
pub data Pile<T: Ranked + Plain> { sorted: List<T> = [], loose: List<T> = [] }

// If this is the only way that items are added, the newest of all is the last in `sorted`.
pub fn Pile.add(edit self, item: T) {
  if @sorted.last() is some(last) and last.order() > item.order() {
    @loose.push(item)
  } else {
    @sorted.push(item)
  }
}

// Merges the loose items into the sorted ones, and returns how many of those stayed where they
// were.
pub fn Pile.settle(edit self) -> Size {
  var kept: Size = @sorted.size
  if @loose.is_empty() { return kept }
  var loose = @loose.take()

  // A batch arrives newest first, which then needs no sort.
  if not loose.is_sorted_by(item => -item.order()) { loose.sort_by_int(item => -item.order()) }
  @sorted.extend(loose)
  var end = @sorted.size
  for item in loose {
    while kept > 0 and @sorted[kept - 1].order() > item.order() {
      (kept, end) = (kept - 1, end - 1)
      @sorted[end] = @sorted[kept]
    }

    end -= 1
    @sorted[end] = item
  }

  kept
}
