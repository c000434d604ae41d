import crc
import /tests/helpers { awkward_messages, drawn }
import /tests/hosts { Host, noisy_sticker }

// This link shares the modules for frames, parcels and hashes with today's.
test "the earlier release's packets keep their bytes" {
  var drawings = [
    Host.new(1, awkward_messages()).drawing,
    Host.new(2, hosts.pen_drawing(40) + [drawn(9, 2, noisy_sticker(1, 20))]).drawing,
  ]

  var links = drawings.map(drawing => Link.open(drawing, 7, 200)), digest: u32 = 0
  for turn in 0..400 {
    (from, to) = (turn % 2, 1 - turn % 2)
    if turn % 25 == 0 { links[from].try_again() }
    packet = links[from].next_packet(drawings[from]) else continue
    digest = crc.crc32(digest, packet.reversed())
    if turn % 7 != 0 { _ = links[to].receive(edit drawings[to], packet) }
  }

  expect drawings[0].history() == drawings[1].history()
  expect digest == 2_466_680_507
}
