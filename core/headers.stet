// What each of a link's packets says of its sender, ahead of its body.
//
// A header is a byte of flags, the total (8 bytes), the age (4 bytes, and only if it isn't 0), and
// then `number` and `heard` in LEB128.

import cursor { Cursor }
import leb128

// `sending` has more to send, and `waiting` has only questions that haven't been answered.
pub type Activity = idle | waiting | sending

// A link's first packet is a `hello`, and its first after trying again is a `retry`.
pub type Call = plain | retry | hello

// `total` is that of the side's catalog.
pub data Status { total: u64, activity: Activity }

// Only a Size is ever read, so this has room to count on from any number that arrives.
pub type PacketNumber = Int where it >= 0

pub data Header {
  status: Status,
  call: Call,
  wants_reply: Bool,
  // If the body is a repeat, how many packets ago it was first sent.
  age: u32,
  number: PacketNumber,
  // The highest number that the sender has had from the other side, or 0.
  heard: PacketNumber,
}

// The fields of the byte of flags. An Activity or a Call is held as its case's position.
table Flag    | lowest_bit: u8 | mask: u8 {
  activity    | 0              | 0b11
  call        | 2              | 0b11
  wants_reply | 4              | 0b1
  has_age     | 5              | 0b1
  unused      | 6              | 0b11
}

fn Flag.holding(self, value: Int) -> u8 { u8(value) << @lowest_bit }
fn Flag.value_in(self, flags: u8) -> u8 { (flags >> @lowest_bit) & @mask }

// The bytes of the flags, the total and the age.
const max_fixed_size = 1 + 8 + 4

// The most room that a header with these numbers can take.
pub fn max_size(number: u64, heard: u64) -> Size {
  claim result <= 33

  max_fixed_size + encode_numbers(number, heard).size
}

pub fn encode(header: Header, body: [u8]) -> List<u8> {
  claim result.size <= max_size(u64(header.number), u64(header.heard)) + body.size

  flags = Flag.activity.holding(Int(header.status.activity))
    | Flag.call.holding(Int(header.call))
    | Flag.wants_reply.holding(Int(header.wants_reply))
    | Flag.has_age.holding(Int(header.age > 0))
  var out: List<u8> = [flags]
  out.put_le64(header.status.total)
  if header.age > 0 { out.put_le32(header.age) }
  out.extend(encode_numbers(u64(header.number), u64(header.heard)))
  out.extend(body)
  out
}

fn encode_numbers(number: u64, heard: u64) -> List<u8> {
  var out = List<u8>()
  leb128.put(edit out, number)
  leb128.put(edit out, heard)
  out
}

// Returns the header and the body.
pub fn decode(contents: [u8]) -> (Header, [u8])? {
  claim never panics

  var input = cursor.new(contents)
  header = try (read_header(edit input) catch cursor.Error(_) { none })
  (header, input.rest)
}

fn read_header(edit input: Cursor) -> Header? {
  flags = input.u8()
  if Flag.unused.value_in(flags) != 0 { return none }
  activity = try Activity.all.get(Flag.activity.value_in(flags))
  Header {
    status: Status { total: input.le64(), activity },
    call: try Call.all.get(Flag.call.value_in(flags)),
    wants_reply: Flag.wants_reply.value_in(flags) == 1,
    age: if Flag.has_age.value_in(flags) == 1 { input.le32() } else { 0 },
    number: input.varint_size(),
    heard: input.varint_size(),
  }
}
