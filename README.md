# doodles
A Stet package that paints a shared drawing from strokes, stickers and erasures that arrive late, repeated or out of order. Once two devices have the same messages, they have the same pixels. It does no input or output: you carry the messages, and show the areas that each call returns.

Add it with `stet add PATH/TO/THIS/FOLDER family/doodles`.

```stet
import family/doodles { Color, Drawing, Line, Point }

fn main() {
  // Each device has an author number of its own.
  var ship = Drawing.new(1, 640, 480), home = Drawing.new(2, 640, 480)

  // The seafarer draws the sea, but there's no connection, so the packet waits.
  sea = Line { points: [Point { x: 0, y: 400 }, Point { x: 639, y: 400 }], radius: 80 }
  change = ship.draw(:stroke(sea, Color { red: 0, green: 90, blue: 200 }), Clock.now())
  packet = doodles.encode([change.message])

  // Meanwhile, the child draws a fish.
  fish = Line { points: [Point { x: 300, y: 400 }, Point { x: 330, y: 400 }], radius: 12 }
  _ = home.draw(:stroke(fish, Color { red: 255, green: 140, blue: 0 }), Clock.now())

  // The sea arrives, and slips beneath the fish.
  if doodles.decode(packet) is some(messages) {
    for area in home.receive_all(messages) {
      if home.rgba(area) is some(rgba) { Console.print("show {rgba.size} bytes at {area}") }
    }
  }

  if home.pixel(310, 400) is some(color) { Console.print("the fish is still {color}") }
}
```

| Call | What it does |
|-|-|
| `Drawing.new(author, width, height, paper)` | Makes one device's copy, up to 32,768 pixels each way. The paper is an opaque color, white unless you give one, and has to be the same on every device. |
| `draw(mark, now)` | Adds a mark on top. Returns a `Change`, with the `message` to send and the `areas` to show again. |
| `undo(stamp)` | Takes back one of this author's marks, and returns a `Change`. It refuses anyone else's. |
| `newest_own_mark()` | Returns the stamp that an undo button should pass. |
| `receive(message)`, `receive_all(messages)` | Paints what has arrived, and returns the areas to show again. They don't overlap. |
| `rgba(area)`, `pixel(x, y)` | Reads the picture. `whole_area()` is all of it. |
| `history()` | Returns all the messages that count. Save them, and pass them to a new drawing's `receive_all` to load it. If you don't know what the other side has missed, send them all. |
| `encode(messages)`, `decode(bytes)` | Turns messages into bytes and back. |

A mark is one of these:
- `:stroke(line, color)`, by a round brush with a radius from 0 to 255. It's translucent if the color's alpha is below 255.
- `:eraser(line)`, which brings back the paper where older marks were.
- `:sticker(corner, picture)`, an RGBA picture with an alpha for each pixel.

Messages are trusted. They have no checksum or signature, so carry them over a connection that checks both the bytes and the sender, and limits their size. NOTES.md has the finer rules.

## The demo
    stet build demo/main.stet -o tmp/demo && tmp/demo

Two people draw for three days with no connection, and then get each other's messages shuffled and twice over. It writes voyage.bmp, with the ship's copy, the child's copy, and the picture that they then share.

## How it works
A mark's stamp is its time and its author. The canvas is cut into tiles of 32 x 32, and each pixel holds the stamp and color of the newest opaque mark on it. An opaque stroke or an eraser takes only the pixels that have an older stamp, so it's drawn once, however late it is. Translucent marks are kept in order in each tile, and are replayed on just the pixels where something changed beneath them. Undo replays just the pixels where the mark could be seen.

    stet build bench/main.stet -o tmp/bench && tmp/bench 100000

That puts 100,000 mixed marks on a 1920 x 1080 canvas. On one core of a server, a mark takes 15 to 20 µs in any order of arrival, an undo 33 µs, and a repeat 0.2 µs. The worst case is a mark that arrives beneath many translucent ones, since each of those is blended again. `receive_all` does that once for a whole batch.

A pixel takes 16 bytes once its tile has been drawn in. Every mark is kept until it's undone, because undoing another may uncover it. The benchmark's marks take about 3 KB each.

## What's proved
- Which marks count doesn't depend on the order in which `receive` gets the messages, and a mark that was undone never counts again.
- A message that's given to `receive` a second time changes nothing and returns no areas, whatever it was given in between.
- A new mark's stamp comes after every stamp that the device has seen, whatever its clock says.
- `undo` refuses exactly the stamps that are someone else's or unknown, and every other mark still counts after it.
- Within a tile, adding or removing an opaque mark or an eraser leaves alone each pixel that holds a newer opaque mark.
- `decode` gives back what `encode` was given.

That the *pixels* are those of the marks that count is only tested. So are the brush's shape, blending, the replays, `receive_all`, `history` and the returned areas. The tests compare the package with a plain painter (tests/plain.tests) on random histories that are shuffled and repeated, and check that a screen which copies only the returned areas is never stale. Indexes and sums are checked at run time.
