// core/contact.stet as it was in the earlier release (commit 4f443d4), without its comments and
// claims. Ships may still run that, so don't change what this does.

import cursor { Cursor }
import leb128
import ./repeats { Repeats, Said }

pub type Activity = idle | waiting | sending

pub type Call = plain | retry | hello

pub data Status { total: u64, activity: Activity }

pub data Header {
  status: Status,
  call: Call,
  wants_reply: Bool,
  age: u32,
  number: Size,
  heard: Size,
}

pub type Count = Int where it >= 0

pub type Contact {
  start: Size,
  pub readonly sent: Count,
  pub readonly heard: Size = 0,
  pub readonly peer: Header? = none,
  floor: Size = 0,
  seen: Set<Int> = Set(),
  call: Call = :hello,
  owes_reply: Bool = false,
  told: Status? = none,
  repeats: Repeats = Repeats.new(),
  doubted: Int = 0,
  trips_in_doubt: Int? = none,
  trip_start: Int? = none,
}

const patience = 4

pub fn Contact.new(messages_held: Size) -> Contact {
  start = messages_held * 64
  Contact { start, sent: start }
}

pub fn Contact.agrees_with(self, total: u64) -> Bool { @peer?.status.total == total }

pub fn Contact.try_again(edit self) {
  if @call is :plain { @call = :retry }
  @doubt()
}

fn Contact.doubt(edit self) {
  @repeats.note_try()
  @doubted = @repeats.last.number
  @trips_in_doubt = @trips_in_doubt else 0
}

pub fn Contact.begin_comparison(edit self, total: u64, is_idle: Bool) -> u64? {
  theirs = try @peer?.status
  is_lull = is_idle and theirs.activity is :idle and @is_heard()
  is_overdue = (@trips_in_doubt else 0) >= patience
  if not ((is_lull and total > theirs.total) or is_overdue) { return none }
  @trips_in_doubt = none
  theirs.total
}

pub fn Contact.note_news(edit self) { @trip_start = @trip_start else @sent }

pub fn Contact.lost_up_to(self) -> Int {
  if @peer is some(peer) and peer.status.activity is not :sending {
    min(@doubted, peer.heard)
  } else {
    0
  }
}

pub fn Contact.rest(edit self) {
  @repeats.forget_bodies()
  @trips_in_doubt = none
}

pub fn Contact.hear(edit self, header: Header) -> Bool {
  if header.heard > @sent {
    (@start, @sent) = (header.heard, header.heard)
    @try_again()
  }

  is_for_an_earlier_link = 0 < header.heard <= @start
  is_newest = header.number > @heard
  if is_newest {
    if not @agrees_with(header.status.total) { @repeats.note_progress() }
    @heard = header.number
    @peer = if is_for_an_earlier_link { none } else { header }
    @count_round_trip(header)
  } else if header.call is :hello {
    if not @agrees_with(header.status.total) { @peer = none }
    @try_again()
  }

  if header.call is not :plain { @doubt() }
  if header.wants_reply or header.call is not :plain { @owes_reply = true }

  body_number = header.number - header.age
  is_new = body_number > @floor and @seen.add(body_number)

  if is_newest and (header.status.activity is :idle or header.call is not :plain) {
    (@floor, @seen) = (header.number, Set())
  }

  is_new and not is_for_an_earlier_link
}

fn Contact.count_round_trip(edit self, header: Header) {
  is_busy = header.status.activity is :sending or @told?.activity == :sending
  if is_busy or not (@trip_start is some(number) and header.heard > number) { return }
  @trip_start = none
  @trips_in_doubt = @trips_in_doubt.map(trips => trips + 1)
}

pub fn Contact.header_size(self) -> Size { 13 + @numbers().size }

fn Contact.numbers(self) -> List<u8> {
  var out = List<u8>()
  leb128.put(edit out, u64(@sent) + 1)
  leb128.put(edit out, u64(@heard))
  out
}

pub fn Contact.is_sample_due(self) -> Bool { @repeats.is_sample_due(@sent + 1) }

pub fn Contact.speak(edit self, status: Status, body: [u8], room: Size) -> List<u8>? {
  require body.size <= room

  if not (body.size > 0 or @call is not :plain or @owes_reply or @should_tell(status)) {
    return none
  }

  (numbers, sends_sample) = (@numbers(), body.is_empty() and @is_sample_due())
  @sent += 1
  var said = @repeats.choose(Said { number: @sent, body })
  if said.body.size > room or @sent - said.number >= 1 << 32 { said = Said { number: @sent } }
  if @told?.total != status.total { @repeats.note_progress() }
  if status.activity is not :sending { @repeats.note_all_sent() }

  wants_reply = status.activity is not :sending and not @is_heard()
  age = @sent - said.number
  flags = Int(status.activity) + Int(@call) * 4 + Int(wants_reply) * 16 + Int(age > 0) * 32
  var out: List<u8> = [u8(flags)]
  out.put_le64(status.total)
  if age > 0 { out.put_le32(u32(age)) }
  out.extend(numbers)
  out.extend(said.body)
  @told = status

  if not sends_sample { (@call, @owes_reply) = (:plain, false) }
  out
}

fn Contact.is_heard(self) -> Bool { (@peer?.heard else 0) >= @repeats.last.number }

fn Contact.should_tell(self, status: Status) -> Bool {
  @told != status and (@peer?.status.activity != :sending or @told?.activity == :sending)
}

pub fn decode(contents: [u8]) -> (Header, [u8])? {
  var input = cursor.new(contents)
  header = try (read_header(edit input) catch cursor.Error(_) { none })
  (header, input.rest)
}

fn read_header(edit input: Cursor) -> Header? {
  flags = input.u8()
  if flags >= 64 { return none }
  Header {
    status: Status { total: input.le64(), activity: try Activity.all.get(flags % 4) },
    call: try Call.all.get(flags / 4 % 4),
    wants_reply: flags & 16 != 0,
    age: if flags & 32 != 0 { input.le32() } else { 0 },
    number: input.varint_size(),
    heard: input.varint_size(),
  }
}
