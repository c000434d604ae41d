// A seafarer and a child draw for three days with no connection. When it comes back, their messages
// arrive shuffled and twice over.
//
// It writes voyage.bmp, which shows the ship's copy, the child's copy, and what both then see.

import doodles { Drawing, Mark }
import io
import random
import ./bitmap
import ./scene

const monday = Moment.from_seconds(1_799_064_000)

// One device, and the packets that are waiting for a connection.
type Device { drawing: Drawing, outbox: List<List<u8>> = [] }

fn Device.new(author: doodles.Author) -> Device {
  Device { drawing: Drawing.new(author, scene.width, scene.height) }
}

fn Device.draw(edit self, marks: [Mark], now: Moment) {
  for mark in marks {
    change = @drawing.draw(mark, now)
    @outbox.push(doodles.encode([change.message]))
  }
}

fn Device.undo(edit self) {
  stamp = @drawing.newest_own_mark() else return
  change = @drawing.undo(stamp)
  @outbox.push(doodles.encode([change.message]))
}

fn deliver(outbox: [List<u8>], edit drawing: Drawing, name: Str) {
  var packets = outbox + outbox, rng = random.new(7), repainted = 0
  rng.shuffle(edit packets)
  for packet in packets {
    messages = doodles.decode(packet) else panic("this connection doesn't damage packets")

    // A real program would copy `drawing.rgba(area)` to its screen here.
    repainted += drawing.receive_all(messages).size
  }

  Console.print("{name} got {packets.size} packets, and showed {repainted} areas again.")
}

fn main() -> u8 {
  var ship = Device.new(1), home = Device.new(2)
  ship.draw(scene.sky_and_sea(), monday)
  home.draw(scene.rainbow() + scene.sun() + scene.clouds() + scene.whale(), monday + 24h)
  ship.draw(scene.boat() + [scene.storm()], monday + 48h)
  ship.undo()

  var panels: List<Drawing> = [ship.drawing, home.drawing]
  deliver(home.outbox, edit ship.drawing, "The ship")
  deliver(ship.outbox, edit home.drawing, "Home")
  whole = ship.drawing.whole_area()
  if ship.drawing.rgba(whole) != home.drawing.rgba(whole) {
    Log.line("the two pictures differ")
    return 1
  }

  panels.push(home.drawing)
  io.save("voyage.bmp", bitmap.side_by_side(panels))
  Console.print("Both see the same picture. It's on the right of voyage.bmp.")
  0
}
