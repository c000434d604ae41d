// The tiles that have something to finish.

pub type Touched { indexes: List<u32> = [], pub readonly is_flagged: List<Bool> }
  claim every index: u32 { @indexes.count_of(index) == Int(@has(index)) }

pub fn Touched.new(tile_count: Size) -> Touched {
  claim result.is_empty() and result.is_flagged.size == tile_count

  Touched { is_flagged: List.filled(tile_count, false) }
}

pub spec fn Touched.has(self, index: Int) -> Bool { @is_flagged.get(index) == true }

pub inline fn Touched.is_empty(self) -> Bool {
  claim if result {
    every index: u32 { not @has(index) }
  }

  @indexes.is_empty()
}

pub inline fn Touched.add(edit self, index: u32) {
  claim every other: Int { @has(other) == ((old self).has(other) or other == index) }

  if not replace(edit @is_flagged[index], true) { @indexes.push(index) }
}

// Returns them in order, and forgets them.
pub inline fn Touched.take_all(edit self) -> List<u32> {
  claim @is_empty() and every index: u32 { result.has(index) == (old self).has(index) }
  claim every j in 0..result.size {
    every i in 0..j { result[i] < result[j] }
  }

  all = @indexes.take().sorted()
  for index in all { @is_flagged[index] = false }

  prove every j in 0..all.size {
    every i in 0..j { all[i] != all[j] }
  } by {
    prove all == all[..j] + all[j..]
      and all[..j].count_of(all[j]) > 0
      and all[j..].count_of(all[j]) > 0
  }

  all
}
