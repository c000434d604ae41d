# doodles
A Stet package that paints a shared drawing from strokes, stickers and erasures that arrive late, repeated or out of order. Once two devices have the same messages, they have the same pixels. It does no input or output: you carry the messages, and show the areas that each call returns.

Add it with `stet add PATH/TO/THIS/FOLDER family/doodles`.

```stet
import family/doodles { Color, Drawing, Line, Point }

fn main() {
  // Each device has an author number of its own.
  var ship = Drawing.new(1, 640, 480), home = Drawing.new(2, 640, 480)

  // The seafarer draws the sea, but there's no connection, so the packet waits.
  sea = Line { points: [Point { x: 0, y: 400 }, Point { x: 639, y: 400 }], radius: 80 }
  change = ship.draw(:stroke(sea, Color { red: 0, green: 90, blue: 200 }), Clock.now())
  packet = doodles.encode([change.message])

  // Meanwhile, the child draws a fish.
  fish = Line { points: [Point { x: 300, y: 400 }, Point { x: 330, y: 400 }], radius: 12 }
  _ = home.draw(:stroke(fish, Color { red: 255, green: 140, blue: 0 }), Clock.now())

  // The sea arrives, and slips beneath the fish.
  if doodles.decode(packet) is some(messages) {
    for area in home.receive_all(messages) {
      if home.rgba(area) is some(rgba) { Console.print("show {rgba.size} bytes at {area}") }
    }
  }

  if home.pixel(310, 400) is some(color) { Console.print("the fish is still {color}") }
}
```

| Call | What it does |
|-|-|
| `Drawing.new(author, width, height, paper)` | Makes one device's copy, up to 32,768 pixels each way. The paper is an opaque color, white unless you give one, and has to be the same on every device. |
| `draw(mark, now)` | Adds a mark on top. Returns a `Change`, with the `message` to send and the `areas` to show again. |
| `undo(stamp)` | Takes back one of this author's marks, and returns a `Change`. It refuses anyone else's. |
| `newest_own_mark()` | Returns the stamp that an undo button should pass. |
| `receive(message)`, `receive_all(messages)` | Paints what has arrived, and returns the areas to show again. They don't overlap. |
| `rgba(area)`, `pixel(x, y)` | Reads the picture. `whole_area()` is all of it. |
| `history()` | Returns all the messages that count. Save them, and pass them to a new drawing's `receive_all` to load it. If you don't know what the other side has missed, send them all. |
| `encode(messages)`, `decode(bytes)` | Turns messages into bytes and back. |

A mark is one of these:
- `:stroke(line, color)`, by a round brush with a radius from 0 to 255. It's translucent if the color's alpha is below 255.
- `:eraser(line)`, which brings back the paper where older marks were.
- `:sticker(corner, picture)`, an RGBA picture with an alpha for each pixel.

Messages are trusted. They have no checksum or signature, so carry them over a connection that checks both the bytes and the sender, and limits their size. Give saved bytes a checksum too.

Save each message of your own before you send it. A device that restarts without a mark that it sent may use that stamp again, and then one of the two marks is lost. NOTES.md has the finer rules.

## The demo
    stet build demo/main.stet -o tmp/demo && tmp/demo

Two people draw for three days with no connection, and then get each other's messages shuffled and twice over. It writes voyage.bmp, with the ship's copy, the child's copy, and the picture that they then share.

## How it works
A mark's stamp is its time and its author. The canvas is cut into tiles of 32 x 32, and each tile keeps the parts of marks that lie in it, in order. Each pixel has an order stamp, which is the place in that list of the newest opaque mark on it. A late opaque stroke or eraser takes only the pixels that have an older stamp, so it's drawn once, however late it is. The stamps are stored as bit planes, and are brought up to date when a late mark needs them.

Translucent marks are replayed on just the pixels where something changed beneath them, and undo replays just the pixels where the mark could be seen. The worst case is a mark that arrives beneath many translucent ones, since each of those is blended again. `receive_all` does that once for a whole batch. But each undo, even in a batch, may look through all the marks that its tiles keep, so undoing 50,000 of 100,000 marks on one spot takes seconds.

Once opaque marks cover a whole tile, it drops what's beneath them, and a late mark that's buried everywhere isn't traced at all. Every mark is still kept until it's undone, because undoing another may uncover it. Such an undo searches the older marks, and can take about as long as loading the drawing.

A point usually takes one byte, and stickers share their pictures. A pixel takes about 5 bytes once its tile has been drawn in, and a message of under 1 KB can draw in every tile, so choose a canvas that fits in memory. A mark also takes about 150 bytes in each tile that keeps it, which is 300 KB for a translucent wash over 1920 x 1080.

`history`, `encode` and `decode` use several cores for thousands of messages. Everything else runs on the caller's thread.

## Speed
    stet build bench/voyage/main.stet -o tmp/voyage && tmp/voyage 100000

That's a long voyage of 100,000 marks on a 1920 x 1080 canvas, with every returned area read. On a shared server with four cores, it takes about 1 s, or 1.4 s without AVX-512:

| Job | Time |
|-|-|
| Draw and encode 50,000 marks, and undo one in twenty | 540 ms |
| Decode and receive the other 50,000, late and shuffled, with their undos and repeats | 270 ms |
| Save the history as bytes | 55 ms |
| Load those into a new drawing | 85 ms |

The run peaks at about 400 MB. Most of that is the history and its bytes, in which each sticker has its own copy of its picture.

bench/main.stet times other orders of arrival, and bench/unusual.stet times tiny drawings, dots, long runs of undo and crowded spots.

## What's proved
These hold for every call that returns. The claims are on the public calls in doodles.stet and core/drawing.stet, and those about several calls are in core/rules.stet and proved.stet.

**The picture**
- `pixel` and `rgba` give the color that you get by laying the marks that count on the paper, oldest first, with each blend rounded to the nearest. An eraser lays paper, so it can't affect a later mark. That holds whatever was slipped in late, replayed, buried or dug up. core/scene.stet defines this picture.
- Adding or undoing a mark leaves alone each pixel where a newer mark is opaque.
- `draw` lays its mark over the picture as it was, with a stamp after every one that the device has seen, whatever its clock says. The stamp's time is the clock's, moved forward no further than that takes. It fails only if a message has used the last possible time.
- Every pixel that `draw`, `undo`, `receive` or `receive_all` changes is in an area that it returns. Those areas are on the canvas, and don't overlap.

**The messages**
- Two devices with the same size, paper and messages have the same marks and pixels, whatever the order, the repeats and the batches.
- Messages that come a second time change nothing and return no areas, whatever came in between.
- `undo` refuses exactly the stamps that are someone else's or unknown. Afterward every other mark still counts, the picture is as if that one had never been drawn, and it never counts again.
- `history` is exactly the messages that count, oldest first. `newest_own_mark` is this author's newest mark that counts, or none if there isn't one.

**The bytes**
- `decode` gives back what `encode` was given, so a saved history loads as the same picture.
- No bytes make `decode` panic.

### Where the proofs stop
- **The brush's shape is only tested.** A line is proved to cover just the pixels that core/spans.stet and core/steps.stet work out for its segments, within the tiles around it. That those are the track of a round brush isn't proved. test/brushes.sh compares every shape in the built-in table, and some segments of every radius, with a plain painter (tests/plain.stet), and core/spans.tests compares the edges of random segments. A sticker's pixels are proved in full.
- **How large the areas are is only tested.** They're boxes around the pixels where a mark was added or undone and no newer opaque one hides it, whether or not those changed. The claims would allow the whole canvas.
- **That the bytes are Stet's standard format is only tested,** against its own writer and reader. So is that `decode` refuses what that reader refuses.
- **Only `decode` and `pixel` are proved never to panic.** In the other calls, indexes and sums are checked at run time. test/edges.sh plays random histories at the limits of every type.
- **Nothing is proved about time or memory.** test/digs.sh times the undos that uncover a large drawing, and core/canvas.tests checks that the masks of buried and undone marks are used again.
- **The proofs are about the source, and not the vector code that it's compiled to.** So test/deep.sh plays deep random histories on several rows of tiles, with and without AVX-512. After every call, it compares the pixels, the areas and `newest_own_mark` with the plain painter's.
