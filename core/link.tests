import ./frames { Fragment, Stretch }
import /tests/hosts { Pair, Setup, dash, noisy_sticker }

// The ship and home have both drawn, and have begun to catch up.
fn busy_pair(rounds: Int) -> Pair {
  var pair = Pair.new(hosts.pen_drawing(12), [], Setup { width: 8, height: 8, max_packet: 200 })
  _ = pair.ship.draw(noisy_sticker(1, side: 9))
  _ = pair.home.draw(noisy_sticker(2, side: 9))
  _ = pair.home.draw(dash(0))
  for _ in 0..rounds { _ = pair.round() }
  pair
}

// Home gets these contents under a sound checksum, and says all that it then has to.
fn Pair.survives(edit self, contents: [u8]) -> Bool {
  before = @home.drawing.history()
  _ = @home.receive(envelope.seal(@home.link.label, contents)) catch refusal {
    return refusal is :damaged and @home.drawing.history() == before
  }

  @home.link.try_again()
  not @home.send_all().is_empty()
}

test "a real packet that's altered and sealed again crashes nothing" (
  rounds: u8,
  which: u8,
  changes: List<(u8, u8)>,
) {
  var pair = busy_pair(rounds % 9)
  pair.ship.link.try_again()
  packets = pair.ship.send_all()
  for i, (at, byte) in changes + [(0, 0)] {
    var contents = envelope.open(pair.ship.link.label, packets[(which + i) % packets.size])
    contents[at % contents.size] = byte
    expect pair.survives(contents) and pair.survives(contents[..at % contents.size])
  }
}

test "made-up frames crash nothing" (
  made_up: List<Frame>,
  stretch: Stretch,
  size: Size,
  bytes: List<u8>,
) {
  var pair = busy_pair(3), said = copy made_up
  for item in pair.home.link.catalog.items(catalog.all_time).first_items(2) {
    said.push(:want(item.name(), stretch))
    if 0 < bytes.size <= size {
      said.push(:fragment(Fragment { name: :message(item.rank, 0, 1), size, offset: 0, bytes }))
    }
  }

  for frame in said {
    var body = Body.new(60_000)
    _ = body.add(frame)
    status = Status { total: 1, activity: :waiting }
    contents = pair.ship.link.contact.speak(status, body.bytes, body.capacity) else continue
    expect pair.survives(contents)
  }
}

test "the largest numbers in a header crash nothing" {
  var pair = busy_pair(3)
  var contents = List.filled(9, u8(0))
  for _ in 0..2 { contents.extend(List.filled(8, u8(0x80)) + [1]) }
  expect headers.decode(contents)?.0.heard == Size.largest()
  expect pair.survives(contents)
}
