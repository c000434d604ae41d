// The outside of a link's packet, which shows whether it's sound and which drawing it's for.
//
// A packet is its own size (2 bytes), the drawing's label, the contents, and a CRC-32 of all that.

import crc
import leb128
import ./grid { Side }
import ./marks { Color }

pub type PacketRefusal = damaged | other_drawing

PacketRefusal is Shown {
  fn text(self) -> Text {
    match self {
      :damaged => "the packet is damaged or cut short"
      :other_drawing => "the packet is for another drawing number, canvas size or paper"
    }
  }
}

pub const max_packet = 65_535

// The bytes of the size and the checksum.
pub const overhead = 6

// Says exactly which drawing is meant. No label is the start of another.
pub type Label = List<u8> where it.size <= 17

pub fn label_of(number: Int, width: Side, height: Side, paper: Color) -> Label {
  var label: List<u8> = [paper.red, paper.green, paper.blue]
  label.put_le16(u16(width))
  label.put_le16(u16(height))
  leb128.put_zigzag(edit label, number)
  label
}

pub fn seal(label: [u8], contents: [u8]) -> List<u8> {
  require overhead + label.size + contents.size <= max_packet
  claim result.size == overhead + label.size + contents.size
  claim is_sound(result) and result[2..result.size - 4] == label + contents

  var packet = List<u8>()
  packet.put_le16(u16(overhead + label.size + contents.size))
  packet.extend(label)
  packet.extend(contents)
  packet.put_le32(crc.crc32(0, packet))
  packet
}

// Returns the contents.
pub fn open(label: [u8], packet: [u8]) -> List<u8> fails PacketRefusal {
  claim never panics
  claim if not is_sound(packet) { fails :damaged }
  claim if is_sound(packet) {
    inside = packet[2..packet.size - 4]
    if inside.starts_with(label) {
      succeeds and label + result == inside
    } else {
      fails :other_drawing
    }
  }

  if not is_sound(packet) { fail :damaged }
  packet[2..packet.size - 4].strip_prefix(label) else fail :other_drawing
}

pub fn is_sound(packet: [u8]) -> Bool {
  packet.size >= overhead
    and packet.load_le16(0) == packet.size
    and packet.load_le32(packet.size - 4) == crc.crc32(0, packet[..packet.size - 4])
}

pub proof fn a_changed_byte_shows(packet: [u8], at: Int, byte: u8) {
  require is_sound(packet), 0 <= at < packet.size, byte != packet[at]
  claim not is_sound(packet.with_item_at(at, byte))

  spec end = packet.size - 4
  if at < end { crc.crc32_shows_change(0, packet[..end], at, byte) }
}

pub proof fn a_cut_shows(packet: [u8], size: Int) {
  require is_sound(packet), 0 <= size < packet.size
  claim not is_sound(packet[..size])
}
