import codec
import ./tests/helpers {
  across, blue, child, dot, drawn, green, letters_of, red, redone, seafarer, undone, undone_again,
}

// A drawing of one row of eight pixels.
fn strip_with(messages: [Message]) -> Drawing {
  var drawing = Drawing.new(child, 8, 1)
  for message in messages { _ = drawing.receive(message) }
  drawing
}

test "a late stroke slips beneath newer work, and over older work" {
  drawing = strip_with([
    drawn(1, child, :stroke(across(0, 2), green)),
    drawn(3, child, :stroke(across(4, 5), red)),
    drawn(2, seafarer, :stroke(across(2, 6), blue)),
  ])

  expect letters_of(drawing) == "ggbbrrb."
}

test "of two marks made at the same time, the higher author's is on top" {
  first = drawn(5, seafarer, :stroke(across(0, 4), blue))
  second = drawn(5, child, :stroke(across(3, 7), red))
  expect letters_of(strip_with(each([first, second], [second, first]))) == "bbbrrrrr"
}

test "a late eraser rubs out only older marks" {
  drawing = strip_with([
    drawn(1, child, :stroke(across(0, 7), green)),
    drawn(3, child, :stroke(across(3, 4), red)),
    drawn(2, seafarer, :eraser(across(1, 6))),
  ])

  expect letters_of(drawing) == "g..rr..g"
}

test "a stroke that arrives after its eraser is still rubbed out" {
  drawing = strip_with([
    drawn(2, child, :eraser(across(2, 5))),
    drawn(1, seafarer, :stroke(across(0, 7), blue)),
  ])

  expect letters_of(drawing) == "bb....bb"
}

test "there are no pixels off the canvas" {
  (x, y) = each((-1, 0), (8, 0), (0, -1), (0, 1), (Int.max_value(), Int.min_value()))
  expect strip_with([]).pixel(x, y) is none
}

test "a late stroke reports only the part of it that shows" {
  var drawing = strip_with([drawn(3, child, :stroke(across(0, 4), red))])
  expect drawing.receive(drawn(1, seafarer, :stroke(across(1, 3), blue))) == []
  expect drawing.receive(drawn(2, seafarer, :stroke(across(2, 6), blue)))
    == [Area { x: 5, y: 0, width: 2, height: 1 }]
}

test "a wide mark reports one strip for each row of tiles" {
  var drawing = Drawing.new(child, 100, 40)
  line = Line { points: [Point { x: 0, y: 30 }, Point { x: 99, y: 30 }], radius: 3 }
  expect drawing.receive(drawn(1, child, :stroke(line, red)))
    == [Area { x: 0, y: 27, width: 100, height: 5 }, Area { x: 0, y: 32, width: 100, height: 2 }]
}

test "an area reads as red, green, blue and alpha" {
  drawing = strip_with([drawn(1, child, :stroke(across(0, 2), red))])
  expect drawing.rgba(Area { x: 2, y: 0, width: 2, height: 1 })
    == [255, 0, 0, 255, 255, 255, 255, 255]
  expect drawing.rgba(Area { x: 7, y: 0, width: 2, height: 1 }) is none
}

test "any area is either read in full or refused" (area: Area) {
  if strip_with([]).rgba(area) is some(rgba) { expect rgba.size == area.width * area.height * 4 }
}

const pale_blue = Color { ..blue, alpha: 128 }

test "a late opaque stroke shows through a newer translucent one" {
  drawing = strip_with([
    drawn(2, child, :stroke(across(2, 5), pale_blue)),
    drawn(1, seafarer, :stroke(across(0, 3), red)),
  ])

  expect letters_of(drawing) == "rr????.."
  expect drawing.pixel(3, 0) == Color { red: 127, green: 0, blue: 128 }
  expect drawing.pixel(4, 0) == Color { red: 127, green: 127, blue: 255 }
}

test "a late translucent stroke is hidden by a newer opaque one" {
  var drawing = strip_with([drawn(2, child, :stroke(across(0, 3), red))])
  expect drawing.receive(drawn(1, seafarer, :stroke(across(2, 5), pale_blue)))
    == [Area { x: 4, y: 0, width: 2, height: 1 }]
  expect letters_of(drawing) == "rrrr??.."
}

test "a translucent stroke doesn't darken where it doubles back" {
  there_and_back = Line { points: across(0, 7).points + across(7, 0).points, radius: 0 }
  expect strip_with([drawn(1, child, :stroke(there_and_back, pale_blue))]).pixel(3, 0)
    == Color { red: 127, green: 127, blue: 255 }
}

test "late marks that 400 translucent ones hide are there once those are undone" {
  var drawing = Drawing.new(seafarer, 32, 32)
  cover = dot(16, 16, 40)
  glazes = List.filled_by(400, i => {
    drawn(10 + i, child, :stroke(cover, Color { ..[red, blue][i % 2], alpha: 128 }))
  })

  _ = drawing.receive_all(glazes)
  purple = Color { red: 85, green: 0, blue: 170 }
  expect drawing.pixel(0, 0) == purple
  for time in 1..=3 {
    expect drawing.receive(drawn(time, child, :stroke(cover, green))) == [drawing.whole_area()]
    expect drawing.pixel(0, 0) == purple
  }

  for glaze in reverse glazes[1..] { _ = drawing.receive(undone(glaze.stamp.time, child)) }
  expect drawing.pixel(0, 0) == Color { red: 128, green: 127, blue: 0 }
}

test "undoing a stroke leaves the other person's work above and beneath it" {
  var drawing = strip_with([
    drawn(1, child, :stroke(across(0, 2), green)),
    drawn(2, seafarer, :stroke(across(1, 6), blue)),
    drawn(3, child, :stroke(across(5, 7), red)),
  ])

  expect drawing.receive(undone(2, seafarer)) == [Area { x: 1, y: 0, width: 4, height: 1 }]
  expect letters_of(drawing) == "ggg..rrr"
}

test "an undo leaves the other person's mark of the same time" {
  drawing = strip_with([drawn(1, child, :stroke(across(0, 2), green)), undone(1, seafarer)])
  expect letters_of(drawing) == "ggg....."
}

test "undoing an eraser brings back what it rubbed out, even what arrived after it" {
  drawing = strip_with([
    drawn(3, seafarer, :eraser(across(0, 7))),
    drawn(2, child, :stroke(across(2, 5), pale_blue)),
    drawn(1, child, :stroke(across(0, 2), green)),
    undone(3, seafarer),
  ])

  expect letters_of(drawing) == "gg????.."
}

test "a mark stays undone if it arrives after its undo" {
  mark = drawn(1, seafarer, :stroke(across(0, 7), blue))
  undo = undone(1, seafarer)
  expect letters_of(strip_with(each([undo, mark, mark], [mark, undo, mark]))) == "........"
}

test "of a mark's undos and redos, the last that was made counts, in any order" {
  sea = Mark.stroke(across(0, 7), blue)
  made = [
    drawn(1, seafarer, sea),
    undone(1, seafarer),
    redone(1, seafarer, 1, sea),
    undone_again(1, seafarer, 1),
    redone(1, seafarer, 2, sea),
    undone_again(1, seafarer, 2),
  ]

  (a, b, c) = (each(0..6), each(0..6), each(0..6))
  last = max(a, max(b, c))
  fish = drawn(2, child, :stroke(across(3, 4), red))
  drawing = strip_with([made[a], fish, made[b], made[c]])
  expect drawing.history() == [made[last], fish]
  expect letters_of(drawing) == if last % 2 == 0 { "bbbrrbbb" } else { "...rr..." }
}

const noon = Moment.from_seconds(1_800_014_400)

test "marks made apart are ordered by when they were made" {
  var ship = Drawing.new(seafarer, 8, 1), home = Drawing.new(child, 8, 1)
  first = ship.draw(:stroke(across(0, 7), blue), noon)
  second = ship.draw(:eraser(across(2, 5)), noon + 1s)
  third = home.draw(:stroke(across(3, 4), red), noon + 1h)
  _ = ship.receive(third.message)
  for change in [second, first] { _ = home.receive(change.message) }
  expect letters_of(ship) == "bb.rr.bb" and letters_of(home) == "bb.rr.bb"
}

test "a new mark goes on top, even if the other side's clock is years ahead" {
  var drawing = strip_with([drawn((noon + 100_000h).ms(), 255, :stroke(across(0, 7), blue))])
  expect drawing.draw(:stroke(across(0, 3), red), noon).areas
    == [Area { x: 0, y: 0, width: 4, height: 1 }]
  _ = drawing.draw(:stroke(across(0, 1), green), noon - 1h)
  expect letters_of(drawing) == "ggrrbbbb"
}

test "a new mark doesn't take the stamp of an undo that came without its mark" {
  var drawing = strip_with([undone(noon.ms(), child)])
  _ = drawing.draw(:stroke(across(0, 3), red), noon)
  expect letters_of(drawing) == "rrrr...."
}

test "a device with a slow clock uses a stamp again if it restarts without its last mark" {
  var ship = Drawing.new(seafarer, 8, 1), home = Drawing.new(child, 8, 1)
  _ = ship.receive(home.draw(:stroke(across(0, 1), green), noon + 1h).message)
  earlier_save = ship.history()
  _ = home.receive(ship.draw(:stroke(across(2, 3), red), noon).message)

  (saved, letters) = each((ship.history(), "ggrrbb.."), (earlier_save, "gg..bb.."))
  var restarted = Drawing.new(seafarer, 8, 1)
  _ = restarted.receive_all(saved)
  _ = home.receive(restarted.draw(:stroke(across(4, 5), blue), noon + 10m).message)
  expect letters_of(home) == letters
}

test "drawing is refused once a forged message has used the last time" {
  var drawing = strip_with([undone((1 << 55) - 1, seafarer)])
  expect drawing.draw(:stroke(across(0, 3), red), noon) fails OutOfStamps {}
  expect letters_of(drawing) == "........"
}

test "an undo button steps back through its own author's marks" {
  var drawing = strip_with([
    drawn(2, child, :stroke(across(2, 3), red)),
    drawn(1, child, :stroke(across(0, 3), green)),
    drawn(3, seafarer, :stroke(across(3, 5), blue)),
  ])

  var seen = List<Text>()
  while drawing.newest_own_mark() is some(stamp) {
    expect drawing.undo(stamp).message == undone(stamp.time, child)
    expect drawing.undo(stamp).areas == []
    seen.push(letters_of(drawing))
  }

  expect seen == ["gggbbb..", "...bbb.."]
}

test "nobody can undo the other person's mark, or one that isn't there" {
  var drawing = strip_with([drawn(1, seafarer, :stroke(across(0, 7), blue))])
  expect drawing.undo(Stamp { time: 1, author: seafarer }) fails :not_yours
  expect drawing.undo(Stamp { time: 1, author: child }) fails :no_such_mark
  expect letters_of(drawing) == "bbbbbbbb"
}

// A red pixel, a hole and a pale blue pixel.
const badge = Picture { width: 3, height: 1, rgba: [255, 0, 0, 255, 9, 9, 9, 0, 0, 0, 255, 128] }

test "a late sticker has opaque, clear and translucent pixels" {
  var drawing = strip_with([
    drawn(2, seafarer, :sticker(Point { x: 1, y: 0 }, badge)),
    drawn(1, child, :stroke(across(0, 7), green)),
  ])

  expect letters_of(drawing) == "grg?gggg"
  expect drawing.pixel(3, 0) == Color { red: 0, green: 127, blue: 128 }
  _ = drawing.receive(undone(2, seafarer))
  expect letters_of(drawing) == "gggggggg"
}

test "a sticker is cut off at the canvas's edges" {
  (x, y, letters) = each(
    (i16(-2), i16(0), "?......."),
    (7, 0, ".......r"),
    (0, -1, "........"),
    (-32_768, 32_767, "........"),
  )

  expect letters_of(strip_with([drawn(1, child, :sticker(Point { x, y }, badge))])) == letters
}

test "a batch reports a pixel once, however many marks cross it" {
  var drawing = strip_with([])
  expect drawing.receive_all([
    drawn(2, seafarer, :stroke(across(1, 4), pale_blue)),
    drawn(1, seafarer, :stroke(across(3, 6), red)),
  ]) == [Area { x: 1, y: 0, width: 6, height: 1 }]
}

test "the history is in order, and keeps an undo in place of its mark" {
  kept = drawn(1, child, :stroke(across(0, 2), green))
  drawing = strip_with([drawn(2, seafarer, :eraser(across(0, 7))), kept, undone(2, seafarer)])
  expect drawing.history() == [kept, undone(2, seafarer)]
}

fn one_of_each() -> List<Message> {
  [
    drawn(noon.ms(), seafarer, :stroke(across(-3, 7), pale_blue)),
    drawn(2, child, :eraser(across(0, 1))),
    drawn(3, child, :sticker(Point { x: 4, y: 0 }, badge)),
    undone(4, seafarer),
  ]
}

test "messages read back from their bytes" { expect decode(encode(one_of_each())) == one_of_each() }

test "a save from before there was redo still loads, and saves as the same bytes" {
  old_save = "a402c60d9bea82d8c62cf50202c1985cc14a6f82094153db00a2028badf8b20000010082d8c62cf5"
    + "0302c1985cc25ef3828badf8b2040083ff6ea1e598fb014cff0000ff090909000000ff800382d8c6"
    + "2cf50401c07f0f82d8c62cf51d000a3819a30101c1985cc213b482094153db00a2028badf8b22200"
    + "0700842030367728c0a1ed188018ff0000"
  messages = try decode(try codec.from_hex(old_save))
  expect messages == strip_with(one_of_each()).history()
  expect codec.hex(encode(strip_with(messages).history())) == old_save
}

test "bytes that were cut short are refused" {
  encoded = encode(one_of_each())
  for size in 0..encoded.size { expect decode(encoded[..size]) is none }
}

test "a damaged byte never causes a panic" {
  for at in 0..encode(one_of_each()).size {
    for byte in [u8(0), 1, 0x7f, 0x80, 0xff] {
      var encoded = encode(one_of_each())
      encoded[at] = byte
      if decode(encoded) is some(messages) { expect strip_with(messages).history().size <= 4 }
    }
  }
}
