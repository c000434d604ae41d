// Takes each limit to its end: the largest canvas, brush and sticker sides, a crowded tile, and a
// mark that's redone again and again.

import doodles { Area, Color, Drawing, Line, Picture, Point, Stamp }
import /tests/helpers { drawn, red }
import /tests/programs/checks { Wrong, check }

const pale_blue = Color { red: 0, green: 0, blue: 255, alpha: 128 }
const purple = Color { red: 127, green: 0, blue: 128 }

fn largest_canvas() {
  var drawing = Drawing.new(1, 32_768, 32_768)
  diagonal = Line {
    points: [Point { x: -32_768, y: -32_768 }, Point { x: 32_767, y: 32_767 }],
    radius: 255,
  }

  _ = drawing.receive(drawn(2, 1, :stroke(diagonal, pale_blue)))
  areas = drawing.receive(drawn(1, 1, :stroke(diagonal, red)))
  check("one strip for each row of tiles", areas.size == 1024)
  check("the far corner", drawing.pixel(32_767, 32_767) == purple)
  check("the brush's edge", drawing.pixel(20_361, 20_000) == purple)
  check("past the brush's edge", drawing.pixel(20_362, 20_000) == doodles.white)
  for time in 1..=2 { _ = drawing.undo(Stamp { time, author: 1 }) }
  check("undo", drawing.pixel(32_767, 32_767) == doodles.white)
  for time in [2, 1] { _ = drawing.redo(Stamp { time, author: 1 }) }
  check("redo", drawing.pixel(32_767, 32_767) == purple)
}

fn longest_stickers() {
  var drawing = Drawing.new(1, 32_768, 32_768)
  for i, (width, height) in [(u16(65_535), u16(32)), (32, 65_535)] {
    picture = Picture { width, height, rgba: List.filled(65_535 * 32 * 4, u8(255)) }
    corner = if i == 0 { Point { x: -32_768, y: 0 } } else { Point { x: 0, y: -32_768 } }
    packet = doodles.encode([drawn(1 + i, 1, :sticker(corner, picture))])
    areas = drawing.receive_all(doodles.decode(packet) else fail Wrong { what: "decoding" })
    check("a sticker's area", areas.sum(area => area.width * area.height) == 32_767 * 32)
    stamp = Stamp { time: 1 + i, author: 1 }
    _ = drawing.undo(stamp)
    check("a redone sticker's area", drawing.redo(stamp).areas == areas)
  }
}

// The worst case for a replay: each mark arrives beneath all of the translucent marks before it.
fn crowded_tile() {
  messages = List.filled_by(3000, i => {
    dot = Line { points: [Point { x: i16(i % 32), y: i16(i / 32 % 32) }], radius: 20 }
    drawn(1 + i, 1, :stroke(dot, Color { red: u8(i % 251), green: u8(i % 97), blue: 0, alpha: 40 }))
  })

  var in_order = Drawing.new(1, 32, 32), backward = Drawing.new(1, 32, 32)
  _ = in_order.receive_all(messages)
  for message in reverse messages { _ = backward.receive(message) }
  tile = Area { x: 0, y: 0, width: 32, height: 32 }
  check("a crowded tile", backward.rgba(tile) == in_order.rgba(tile))
}

fn many_redos() {
  var ship = Drawing.new(1, 32, 32), home = Drawing.new(2, 32, 32)
  var sent = [drawn(1, 1, :stroke(Line { points: [Point { x: 9, y: 9 }], radius: 40 }, red))].list()
  stamp = sent[0].stamp
  _ = ship.receive(sent[0])
  for _ in 0..70_000 {
    sent.extend([ship.undo(stamp).message, ship.redo(stamp).message])
  }

  _ = home.receive_all(sent)
  check("many redos", home.pixel(9, 9) == red and home.history() == sent.last_items(1))
}

fn main() {
  largest_canvas()
  longest_stickers()
  crowded_tile()
  many_redos()
}
