// What a link carries: messages, and their pictures apart from them. A parcel is named by a hash of
// its bytes, so a name means the same on both sides, however late it comes and whoever restarts.

import cursor { Cursor }
import leb128
import siphash
import ./ledger { Action, Content, Entry, Message, RedoNumber, Redos }
import ./marks { Color, Picture, Point }
import ./packed
import ./stamps { Rank, Stamp }

// A message's hash only has to differ from the others with its stamp, but a picture's has to differ
// from every other picture's. So it's twice as long.
pub data PictureId { low: u64, high: u64 }

// A message's redos let a side tell that it's out of date, without getting it first.
pub type Name = message(Rank, Redos, u64) | picture(PictureId)

// A sticker, apart from its picture.
pub data Placing { stamp: Stamp, redos: Redos, corner: Point }

pub type Parcel = message(Message) | sticker(Placing, PictureId) | picture(Picture)

// A parcel's first byte has the position of one of these.
type Kind = stroke | eraser | sticker | undo | picture

pub fn Placing.message(self, picture: Picture) -> Message {
  Message { stamp: @stamp, action: Action.showing(:sticker(@corner, picture), @redos) }
}

// The keys are no secret, since these hashes only guard against chance.
pub fn hash_of(bytes: [u8]) -> u64 { siphash.siphash([0; 16], bytes) }

pub fn picture_id_of(bytes: [u8]) -> PictureId {
  PictureId { low: hash_of(bytes), high: siphash.siphash([1; 16], bytes) }
}

// `bytes` are those that the parcel was read from.
pub fn Parcel.name(self, bytes: [u8]) -> Name {
  match self {
    :message(message) =>
      :message(stamps.rank_of(message.stamp), message.action.redos(), hash_of(bytes))
    :sticker(placing, _) => :message(stamps.rank_of(placing.stamp), placing.redos, hash_of(bytes))
    :picture(_) => :picture(picture_id_of(bytes))
  }
}

pub fn message_bytes(stamp: Stamp, entry: Entry, picture: PictureId?) -> List<u8> {
  var out = List<u8>()
  put_tag(edit out, Int(kind_of(entry.content)), entry.redos)
  out.put_le64(u64(stamps.rank_of(stamp)))
  match entry.content {
    :stroke(line, color) => {
      out.extend([color.red, color.green, color.blue, color.alpha])
      line.put(edit out)
    }
    :eraser(line) => line.put(edit out)
    :sticker(corner, _) => {
      packed.put_point(edit out, corner)
      put_picture_id(edit out, picture else panic("a sticker comes with its picture's id"))
    }
    :undo => {}
  }

  out
}

table kind_of(content: Content) -> Kind {
  :stroke(_, _)  => :stroke
  :eraser(_)     => :eraser
  :sticker(_, _) => :sticker
  :undo          => :undo
}

pub fn picture_bytes(picture: Picture) -> List<u8> {
  var out: List<u8> = [u8(Int(Kind.picture))]
  out.put_le16(picture.width)
  out.put_le16(picture.height)
  out.extend(picture.rgba)
  out
}

const has_redos: u8 = 0x80

// Puts the first byte of a parcel or a frame, and then any redos. A message that has none is
// spelled as it was before there was redo, so its hash is the same in every release.
pub fn put_tag(edit out: List<u8>, position: Int, redos: Redos) {
  out.push(if redos > 0 { u8(position) | has_redos } else { u8(position) })
  if redos > 0 { leb128.put(edit out, u64(redos)) }
}

pub fn read_tag(edit input: Cursor) -> (u8, Redos)? {
  first = input.u8()
  if first < has_redos { return (first, 0) }
  (first - has_redos, try RedoNumber.of(input.varint()))
}

pub fn put_picture_id(edit out: List<u8>, id: PictureId) {
  out.put_le64(id.low)
  out.put_le64(id.high)
}

pub fn read_picture_id(edit input: Cursor) -> PictureId {
  PictureId { low: input.le64(), high: input.le64() }
}

pub fn decode(bytes: [u8]) -> Parcel? {
  claim never panics

  var input = cursor.new(bytes)
  parcel = read_parcel(edit input) catch cursor.Error(_) { return none }
  if input.is_at_end() { parcel } else { none }
}

fn read_parcel(edit input: Cursor) -> Parcel? {
  (position, redos) = try read_tag(edit input)
  match try Kind.all.get(position) {
    :stroke => {
      stamp = try read_stamp(edit input)
      color = Color { red: input.u8(), green: input.u8(), blue: input.u8(), alpha: input.u8() }
      line = try packed.read_line(edit input)
      :message(Message { stamp, action: Action.showing(:stroke(line, color), redos) })
    }
    :eraser => {
      stamp = try read_stamp(edit input)
      line = try packed.read_line(edit input)
      :message(Message { stamp, action: Action.showing(:eraser(line), redos) })
    }
    :sticker => {
      stamp = try read_stamp(edit input)
      placing = Placing { stamp, redos, corner: packed.read_point(edit input) }
      :sticker(placing, read_picture_id(edit input))
    }
    :undo => :message(Message { stamp: try read_stamp(edit input), action: Action.undoing(redos) })
    :picture => {
      (width, height) = (input.le16(), input.le16())
      :picture(Picture { width, height, rgba: input.bytes(Int(width) * height * 4) })
    }
  }
}

fn read_stamp(edit input: Cursor) -> Stamp? {
  rank = input.le64()
  Stamp { time: try stamps.Time.of(Int(rank >> 8)), author: u8.wrap(rank) }
}
