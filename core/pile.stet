// A list in order of rank, which puts off sorting what arrives out of order until that's needed.

import ./stamps { Ranked }

// `sorted` is oldest first, and `loose` is in no order.
pub data Pile<T: Ranked + Plain> { sorted: List<T> = [], loose: List<T> = [] }

pub spec fn Pile.all(self) -> [T] { @sorted + @loose }

pub spec fn Pile.has(self, item: T) -> Bool {
  (any x in @sorted { identical(x, item) }) or any x in @loose { identical(x, item) }
}

pub spec fn in_order<T: Ranked + Plain>(items: [T]) -> Bool {
  every j in 0..items.size {
    every i in 0..j { items[i].order() <= items[j].order() }
  }
}

// If this is the only way that items are added, the newest of all is the last in `sorted`.
pub fn Pile.add(edit self, item: T) {
  if @sorted.last() is some(last) and last.order() > item.order() {
    @loose.push(item)
  } else {
    @sorted.push(item)
  }
}

// Merges the loose items into the sorted ones, and returns how many of those stayed where they
// were.
pub fn Pile.settle(edit self) -> Size {
  claim @loose.is_empty() and is_permutation(@sorted, (old self).all())
  claim if in_order(old @sorted) { in_order(@sorted) }
  claim result <= old @sorted.size and identical(@sorted[..result], (old @sorted)[..result])

  var kept: Size = @sorted.size
  if @loose.is_empty() { return kept }
  var loose = @loose.take()

  // A batch arrives newest first, which then needs no sort.
  if not loose.is_sorted_by(item => -item.order()) { loose.sort_by_int(item => -item.order()) }
  @sorted.extend(loose)
  var end = @sorted.size
  spec before = old @sorted
  for done, item in loose {
    invariant kept <= before.size and end == kept + loose.size - done
    invariant @sorted.size == before.size + loose.size
    invariant every i in 0..kept { identical(@sorted[i], before[i]) }
    invariant is_permutation(@sorted[end..], before[kept..] + loose[..done])
    invariant if in_order(before) {
      every j in end..@sorted.size {
        (every i in end..j { @sorted[i].order() <= @sorted[j].order() })
          and (every i in 0..kept { before[i].order() <= @sorted[j].order() })
          and (every i in done..loose.size { loose[i].order() <= @sorted[j].order() })
      }
    }

    while kept > 0 and @sorted[kept - 1].order() > item.order() {
      invariant kept <= before.size and end == kept + loose.size - done
      invariant @sorted.size == before.size + loose.size
      invariant every i in 0..kept { identical(@sorted[i], before[i]) }
      invariant is_permutation(@sorted[end..], before[kept..] + loose[..done])
      invariant if in_order(before) {
        every j in end..@sorted.size {
          (every i in end..j { @sorted[i].order() <= @sorted[j].order() })
            and (every i in 0..kept { before[i].order() <= @sorted[j].order() })
            and (every i in done..loose.size { loose[i].order() <= @sorted[j].order() })
        }
      }

      (kept, end) = (kept - 1, end - 1)
      @sorted[end] = @sorted[kept]
    }

    end -= 1
    @sorted[end] = item
  }

  prove identical(@sorted, before[..kept] + @sorted[end..])
  prove identical(before + loose, before[..kept] + (before[kept..] + loose))
  prove is_permutation(@sorted, before + loose)
  kept
}
