// What one side of a link says to the other. A packet's body is a row of these frames, and each
// makes sense without any other packet.

import cursor { Cursor }
import leb128
import ./catalog { Period }
import ./ledger { Redos }
import ./parcels { Name }
import ./stamps { Rank }

// Some of a parcel's bytes, by their positions.
pub data Stretch { from: Size, to: Size } where from < to

// `size` is that of the whole parcel.
pub data Fragment { name: Name, size: Size, offset: Size, bytes: List<u8> }
  where 0 < bytes.size <= size - offset

// A question stays open until it's answered, and is asked again if it or its answer is lost.
pub type Question = compare(Period) | list(Period) | offer(Name) | want(Name)

pub type Frame =
  // "The hashes of my messages in this period add up to this. Do yours?"
  | compare(Period, u64)
  // "Offer me all that you have in this period."
  | list(Period)
  // "Do you want this message?"
  | offer(Name)
  // "Send me this parcel, or this stretch of it."
  | want(Name, Stretch?)
  // "Stop sending this, since I've got it some other way."
  | cancel(Name)
  // "You can stop waiting for an answer to this."
  | settled(Question)
  | whole(List<u8>)
  | fragment(Fragment)

// A frame's first byte has the position of one of these. The redos of its name go with that.
type Tag = compare | list | offer | want | want_stretch | cancel | settled | whole | fragment

// The frames of one packet, as bytes. A rank is written as a step from the one before.
pub type Body { pub readonly capacity: Size, pub readonly bytes: List<u8> = [], rank: Rank = 0 }
  claim @bytes.size <= @capacity

pub fn Body.new(capacity: Size) -> Body { Body { capacity } }

pub fn Body.room(self) -> Size { @capacity - @bytes.size }

// Returns false if the frame doesn't fit.
pub fn Body.add(edit self, frame: Frame) -> Bool {
  var writer = Writer { rank: @rank }
  writer.frame(frame)
  if writer.out.size > @room() { return false }
  @bytes.extend(writer.out)
  @rank = writer.rank
  true
}

// Adds as much of a stretch of a parcel as fits, and returns where that ends. It doesn't cut the
// stretch to fill a packet that's already half full, since each fragment repeats the name.
pub fn Body.add_stretch(edit self, name: Name, parcel: [u8], stretch: Stretch) -> Size {
  require stretch.to <= parcel.size

  count = stretch.to - stretch.from
  if count == parcel.size and count <= @room() and @add(:whole(parcel)) { return stretch.to }

  var head = Writer { rank: @rank }
  head.fragment_head(name, parcel.size, stretch.from, min(count, @room()))
  end = stretch.from + min(count, @room() - head.out.size)
  if end <= stretch.from or (end < stretch.to and @room() < @capacity / 2) { return stretch.from }
  fragment = Fragment {
    name,
    size: parcel.size,
    offset: stretch.from,
    bytes: parcel[stretch.from..end],
  }

  if not @add(:fragment(fragment)) { panic("the fragment was cut to fit") }
  end
}

type Writer { rank: Rank, out: List<u8> = [] }

fn Writer.frame(edit self, frame: Frame) {
  match frame {
    :compare(period, total) => {
      @question(:compare(period))
      @out.put_le64(total)
    }
    :list(period) => @question(:list(period))
    :offer(name) => @question(:offer(name))
    :want(name, none) => @question(:want(name))
    :want(name, some(stretch)) => {
      @named(:want_stretch, name)
      @number(stretch.from)
      @number(stretch.to)
    }
    :cancel(name) => @named(:cancel, name)
    :settled(question) => {
      @tag(:settled)
      @question(question)
    }
    :whole(bytes) => {
      @tag(:whole)
      @number(bytes.size)
      @out.extend(bytes)
    }
    :fragment(part) => {
      @fragment_head(part.name, part.size, part.offset, part.bytes.size)
      @out.extend(part.bytes)
    }
  }
}

fn Writer.fragment_head(edit self, name: Name, size: Size, offset: Size, count: Size) {
  @named(:fragment, name)
  for number in [size, offset, count] { @number(number) }
}

fn Writer.question(edit self, question: Question) {
  match question {
    :compare(period) => @dated(:compare, period)
    :list(period) => @dated(:list, period)
    :offer(name) => @named(:offer, name)
    :want(name) => @named(:want, name)
  }
}

fn Writer.dated(edit self, tag: Tag, period: Period) {
  @tag(tag)
  leb128.put_zigzag(edit @out, period.first - @rank)
  @number(period.last - period.first)
  @rank = period.last
}

// A picture's name starts with 0, and a message's with its step plus 1.
fn Writer.named(edit self, tag: Tag, name: Name) {
  match name {
    :picture(id) => {
      @tag(tag)
      @number(0)
      parcels.put_picture_id(edit @out, id)
    }
    :message(rank, redos, hash) => {
      @tag(tag, redos)
      leb128.put(edit @out, leb128.zigzag(rank - @rank) + 1)
      @out.put_le64(hash)
      @rank = rank
    }
  }
}

fn Writer.tag(edit self, tag: Tag, redos: Redos = 0) { parcels.put_tag(edit @out, Int(tag), redos) }
fn Writer.number(edit self, number: Int) { leb128.put(edit @out, u64(number)) }

pub fn decode(body: [u8]) -> List<Frame>? {
  claim never panics

  var reader = Reader { input: cursor.new(body) }, found = List<Frame>()
  while not reader.input.is_at_end() {
    found.push(try (reader.frame() catch cursor.Error(_) { none }))
  }

  found
}

// `redos` came with the last tag.
type Reader { input: Cursor, rank: Rank = 0, redos: Redos = 0 }

fn Reader.frame(edit self) -> Frame? {
  match try @tag() {
    :compare => :compare(try @period(), @input.le64())
    :list => :list(try @period())
    :offer => :offer(try @name())
    :want => :want(try @name(), none)
    :want_stretch => {
      (name, from, to) = (try @name(), @input.varint_size(), @input.varint_size())
      if from < to { :want(name, Stretch { from, to }) } else { none }
    }
    :cancel => :cancel(try @name())
    :settled => :settled(try @question())
    :whole => :whole(@bytes())
    :fragment => {
      (name, size, offset) = (try @name(), @input.varint_size(), @input.varint_size())
      bytes = @bytes()
      if not (0 < bytes.size <= size - offset) { return none }
      :fragment(Fragment { name, size, offset, bytes })
    }
  }
}

fn Reader.question(edit self) -> Question? {
  match try @tag() {
    :compare => :compare(try @period())
    :list => :list(try @period())
    :offer => :offer(try @name())
    :want => :want(try @name())
    else => none
  }
}

fn Reader.period(edit self) -> Period? {
  first = try @step(@input.zigzag_varint())
  last = try first.checked_add(try Rank.of(@input.varint()))
  @rank = last
  Period { first, last }
}

fn Reader.name(edit self) -> Name? {
  code = @input.varint()
  if code == 0 { return :picture(parcels.read_picture_id(edit @input)) }
  :message(try @step(leb128.from_zigzag(code - 1)), @redos, @input.le64())
}

fn Reader.step(edit self, step: Int) -> Rank? {
  @rank = try Rank.of(try @rank.checked_add(step))
  @rank
}

fn Reader.tag(edit self) -> Tag? {
  (position, redos) = try parcels.read_tag(edit @input)
  @redos = redos
  Tag.all.get(position)
}

fn Reader.bytes(edit self) -> List<u8> {
  count = @input.varint_size()
  @input.bytes(count)
}
