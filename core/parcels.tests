import codec
import ./album { Album }
import ./marks { Line }
import /tests/helpers { across, awkward_messages, drawn, red, undone }

const some_id = PictureId { low: 1, high: 2 }

fn bytes_of(message: Message) -> List<u8> {
  var pictures = Album.new()
  message_bytes(message.stamp, Entry.new(message.action, edit pictures), some_id)
}

fn reads_back(message: Message) -> Bool {
  decode(bytes_of(message))
    == if message.action.mark() is some(:sticker(corner, _)) {
      Parcel.sticker(
        Placing { stamp: message.stamp, redos: message.action.redos(), corner },
        some_id,
      )
    } else {
      Parcel.message(message)
    }
}

test "a message reads back" (message: Message) { expect reads_back(message) }

test "messages at the limits of their numbers read back" {
  for message in awkward_messages() { expect reads_back(message) }
}

test "a picture reads back, but not with a byte more or less" {
  (width, height) = each((u16(0), u16(0)), (0, 65_535), (3, 2), (1, 300))
  rgba = List.filled_by(Int(width) * height * 4, i => u8.wrap(i))
  bytes = picture_bytes(Picture { width, height, rgba })
  expect decode(bytes) == :picture(Picture { width, height, rgba })
  expect decode(bytes + [0]) is none and decode(bytes[..bytes.size - 1]) is none
}

// Two devices may run different releases, and can only be in step if their hashes agree.
test "a message's bytes and hash stay as they are" {
  bytes = bytes_of(drawn(2, 1, :stroke(across(3, 5), red)))
  expect codec.hex(bytes) == "000102000000000000ff0000ff0003000000018a"
  expect hash_of(bytes).hex(16) == "4f9acc206044b452"
}
