import ./drawing { Drawing }
import ./marks { Picture, Point }
import /tests/helpers { drawn }

// The picture's parcel is 21 bytes.
type Position = u8 where it < 21

data Sample { sticker: Message, sticker_bytes: List<u8>, picture: Name, picture_bytes: List<u8> }

fn sample() -> Sample {
  rgba = List.filled_by(16, i => u8(i))
  sticker = drawn(1, 1, :sticker(Point { x: 0, y: 0 }, Picture { width: 2, height: 2, rgba }))
  var sender = Drawing.new(1, 8, 1)
  var held = Catalog.new(sender)
  _ = sender.receive(sticker)
  [picture, placed] = held.update(sender) else panic("it gains a picture and a sticker")
  Sample {
    sticker,
    sticker_bytes: held.bytes(placed, sender),
    picture,
    picture_bytes: held.bytes(picture, sender),
  }
}

fn Sample.fragment(self, from: Size, to: Size) -> Fragment {
  Fragment { name: @picture, size: 21, offset: from, bytes: @picture_bytes[from..to] }
}

test "a sticker comes out once, when overlapping fragments have covered its picture" (
  cuts: List<(Position, Position)>,
) {
  sent = sample()
  var inbox = Inbox.new(), held = Catalog.new(Drawing.new(2, 8, 1)), delivery = Delivery {}
  for _ in 0..2 {
    inbox.add_whole(sent.sticker_bytes, edit held, edit delivery)
  }

  expect sent.picture == :picture(delivery.missing_pictures[0])

  var covered = [false; 21]
  for (a, b) in cuts + [(0, 10), (11, 20)] {
    (from, to) = (Int(min(a, b)), Int(max(a, b)) + 1)
    inbox.add_fragment(sent.fragment(from, to), edit held, edit delivery)
    covered[from..to].fill(true)
    expect delivery.messages == List.filled(Int(not covered.has(false)), sent.sticker)
    gaps = inbox.gaps(sent.picture) else []
    for at, is_covered in covered {
      expect is_covered != gaps.any(gap => gap.from <= at < gap.to)
    }
  }
}

test "fragments that don't add up to their name are dropped, and can come again" {
  sent = sample()
  var inbox = Inbox.new(), held = Catalog.new(Drawing.new(2, 8, 1)), delivery = Delivery {}
  inbox.add_whole(sent.sticker_bytes, edit held, edit delivery)
  wrong = each(
    Fragment { ..sent.fragment(20, 21), bytes: [99] },
    Fragment { ..sent.fragment(20, 21), size: Size.largest() },
  )

  for fragment in [wrong, sent.fragment(0, 20)] {
    inbox.add_fragment(fragment, edit held, edit delivery)
  }

  expect delivery.messages == []
  for fragment in [sent.fragment(0, 20), sent.fragment(20, 21)] {
    inbox.add_fragment(fragment, edit held, edit delivery)
  }

  expect delivery.messages == [sent.sticker]
}
