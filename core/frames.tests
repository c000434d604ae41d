import codec
import ./parcels { PictureId }

const some_picture = Name.picture(PictureId { low: 1, high: 2 })

test "the frames that fit in a body read back" (frames: List<Frame>, capacity: u8) {
  var body = Body.new(capacity), added = List<Frame>()
  for frame in frames {
    if body.add(frame) { added.push(frame) }
  }

  expect body.bytes.size <= capacity and decode(body.bytes) == added
}

test "the longest steps between ranks read back" {
  frames: List<Frame> = [
    :offer(:message(stamps.last_rank, 0, 7)),
    :compare(catalog.all_time, 7),
    :want(:message(0, 0, 7), Stretch { from: 0, to: Size.largest() }),
  ]

  var body = Body.new(200)
  for frame in frames { expect body.add(frame) }
  expect decode(body.bytes) == frames
}

test "each name reads back with its own redos" {
  redone = Name.message(256, each(1, 127, 128, ledger.max_redos), 7)
  frames: List<Frame> = [:offer(redone), :offer(:message(256, 0, 7)), :settled(:want(redone))]
  var body = Body.new(200)
  for frame in frames { expect body.add(frame) }
  expect decode(body.bytes) == frames
}

// Two devices may run different releases.
test "a name with no redos keeps its bytes" {
  var body = Body.new(200)
  expect body.add(:offer(:message(256, 0, 7)))
  expect codec.hex(body.bytes) == "0281040700000000000000"
}

test "a parcel of any size is cut into fragments that make it up" {
  parcel = List.filled_by(each(1..450), i => u8.wrap(i))
  var joined = List<u8>()
  while joined.size < parcel.size {
    var body = Body.new(150)
    end = body.add_stretch(some_picture, parcel, Stretch { from: joined.size, to: parcel.size })
    match decode(body.bytes) {
      some([:whole(bytes)]) => joined.extend(bytes)
      some([:fragment(part)]) if part.offset == joined.size => joined.extend(part.bytes)
      else => panic("an empty body takes one frame")
    }

    expect joined.size == end
  }

  expect joined == parcel
}
