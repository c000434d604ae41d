expect rank_of(Stamp { time: 5, author: 255 }) < rank_of(Stamp { time: 6, author: 0 })
expect rank_of(Stamp { time: 5, author: 1 }) < rank_of(Stamp { time: 5, author: 2 })
expect rank_of(Stamp { time: last_time, author: 255 }) == Int.max_value()

test next_time {
  none, Moment.from_ms(1000)      => 1000
  999, Moment.from_ms(1000)       => 1000
  1000, Moment.from_ms(1000)      => 1001
  5000, Moment.from_ms(1000)      => 5001
  none, Moment.from_ms(-1000)     => 1
  last_time, Moment.from_ms(1000) => none
}
