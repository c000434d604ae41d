// The agreed order of marks.

// Names one device. Each device that draws on a drawing needs a number of its own.
pub type Author = u8

// Milliseconds since 1970. The range is over 60 times what any clock can show, and leaves room for
// an author beside it in one Int.
pub type Time = Int where 0 < it <= last_time

pub const last_time = (1 << 55) - 1

// A mark's name, and its place in the order: by time, and then by author.
pub data Stamp { time: Time, author: Author }

Stamp is Ordered

// A stamp as one number.
pub type Rank = Int where it >= 0

// The rank of a pixel that nothing has been drawn on.
pub const paper_rank: Rank = 0

pub const last_rank: Rank = Int.max_value()

pub fn rank_of(stamp: Stamp) -> Rank {
  claim result > paper_rank

  stamp.time * 256 + stamp.author
}

pub fn stamp_of(rank: Rank) -> Stamp {
  require rank >= 256
  claim rank_of(result) == rank

  Stamp { time: rank / 256, author: u8(rank % 256) }
}

// Anything that has a place in the order.
pub trait Ranked { order(self) -> Rank }

pub Stamp is Ranked {
  fn order(self) -> Rank { rank_of(self) }
}

pub proof fn ranks_keep_the_order(a: Stamp, b: Stamp) {
  claim (rank_of(a) < rank_of(b)) == (a < b)
  claim (rank_of(a) == rank_of(b)) == (a == b)
}

// Returns the time for a new mark, given the latest time that this device has seen. It's the
// clock's, unless that would put the mark beneath one that's already there.
pub fn next_time(latest: Time?, now: Moment) -> Time? {
  claim (result is none) == (latest == last_time)
  claim if result is some(time) and latest is some(seen) { time > seen }
  claim if now.ms() > (latest else 0) { result == now.ms() }

  Time.of(max(now.ms(), (latest else 0) + 1))
}
