# doodles
A Stet package that paints a shared drawing from strokes, stickers and erasures that arrive late, repeated or out of order. Once two devices have the same messages, they have the same pixels. It does no input or output: you carry the messages or a link's packets, and show the areas that each call returns.

Add it with `stet add PATH/TO/THIS/FOLDER family/doodles`.

```stet
import family/doodles { Color, Drawing, Line, Point }

fn main() {
  // Each device has an author number of its own.
  var ship = Drawing.new(1, 640, 480), home = Drawing.new(2, 640, 480)

  // The seafarer draws the sea, but there's no connection, so the packet waits.
  sea = Line { points: [Point { x: 0, y: 400 }, Point { x: 639, y: 400 }], radius: 80 }
  change = ship.draw(:stroke(sea, Color { red: 0, green: 90, blue: 200 }), Clock.now())
  packet = doodles.encode([change.message])

  // Meanwhile, the child draws a fish.
  fish = Line { points: [Point { x: 300, y: 400 }, Point { x: 330, y: 400 }], radius: 12 }
  _ = home.draw(:stroke(fish, Color { red: 255, green: 140, blue: 0 }), Clock.now())

  // The sea arrives, and slips beneath the fish.
  if doodles.decode(packet) is some(messages) {
    for area in home.receive_all(messages) {
      if home.rgba(area) is some(rgba) { Console.print("show {rgba.size} bytes at {area}") }
    }
  }

  if home.pixel(310, 400) is some(color) { Console.print("the fish is still {color}") }
}
```

| Call | What it does |
|-|-|
| `Drawing.new(author, width, height, paper)` | Makes one device's copy, up to 32,768 pixels each way. The paper is an opaque color, white unless you give one, and has to be the same on every device. |
| `draw(mark, now)` | Adds a mark on top. Returns a `Change`, with the `message` to send and the `areas` to show again. |
| `undo(stamp)` | Takes back one of this author's marks, and returns a `Change`. It refuses anyone else's. |
| `redo(stamp)` | Puts a mark that `undo` took off back in its old place in the order, and returns a `Change`. It fails with `:not_yours` for anyone else's stamp, and with `:nothing_to_redo` unless the mark is undone and this device has itself taken it off since it started. |
| `newest_own_mark()` | Returns the stamp that an undo button should pass. |
| `receive(message)`, `receive_all(messages)` | Paints what has arrived, and returns the areas to show again. They don't overlap. |
| `rgba(area)`, `pixel(x, y)` | Reads the picture. `whole_area()` is all of it. |
| `history()` | Returns all the messages that count. Save them, and pass them to a new drawing's `receive_all` to load it. If you don't know what the other side has missed, use a link. |
| `encode(messages)`, `decode(bytes)` | Turns messages into bytes and back. |

A mark is one of these:
- `:stroke(line, color)`, by a round brush with a radius from 0 to 255. It's translucent if the color's alpha is below 255.
- `:eraser(line)`, which brings back the paper where older marks were.
- `:sticker(corner, picture)`, an RGBA picture with an alpha for each pixel.

A message's action is `:draw(mark)`, `:undo`, `:redo(number, mark)` or `:undo_redo(number)`, where the number counts that mark's redos. `action.mark()` gives the mark of a draw or a redo. A redo carries its whole mark, so it costs a few bytes more than drawing that did. The history leaves out an undone mark, so it can't be redone after a restart.

Until someone redoes a mark, saves and packets are the same bytes as in releases without redo. Those releases can't read a redo, or a save that has one, so update every device first.

Messages are trusted. The bytes of `encode` have no checksum or signature, so carry them over a connection that checks both the bytes and the sender, and limits their size. Give saved bytes a checksum too.

Save each message of your own before you send it. A device that restarts without a mark that it sent may use that stamp again, and then one of the two marks is lost. NOTES.md has the finer rules.

### Starting from a backup
**A device that starts from anything but its latest save, and means to draw or undo, must take an author number that the drawing has never used.** That goes for a backup, an older save, or an empty start after the save was lost. The package can't tell that a save is old, so this is the host's job. The device then loses nothing, and catching up brings back all that the other side has of its work. The rule has limits:
- **It can't undo or redo its earlier marks,** which are now someone else's. It can still erase them.
- **Nothing checks the rule.** Under its old number, a new mark may take the stamp of one that the backup lacks, above all if anyone's clock has been fast. One of the two then vanishes on both sides, with no warning. An undo may also be reversed by a redo from before the restore.
- **There are only 256 numbers, and a backup doesn't show which have been used since.** So keep track of them apart from the backup, or catch up before you choose. A device that hasn't drawn yet, or whose marks are still on their way, has a number that no history here shows.
- **A mark that's neither in the backup nor on another device is gone.**

## Catching up over a link
A `Link` keeps a drawing in step with one other device's, by packets that may be lost, repeated, shuffled, damaged or days late. It works out what each side lacks, and sends that. Here's a host's whole loop, with a radio that loses every third packet:

```stet
import family/doodles { Area, Author, Color, Drawing, Line, Link, Mark, Point }

// `saved` stands for a file.
type Host { drawing: Drawing, link: Link, saved: List<u8> }

// Only the history is saved. Each start opens a new link, here for drawing 7 and 340-byte packets.
fn Host.start(author: Author, take saved: List<u8>) -> Host {
  var drawing = Drawing.new(author, 640, 480)
  _ = drawing.receive_all(doodles.decode(saved) else panic("the save is damaged"))
  link = Link.open(drawing, 7, 340)
  Host { drawing, link, saved }
}

// Save your own marks, undos and redos before you ask for packets.
fn Host.draw(edit self, take mark: Mark) {
  change = @drawing.draw(mark, Clock.now())
  @saved = doodles.encode(@drawing.history())
  @show(change.areas)
}

fn Host.hear(edit self, packet: [u8]) {
  areas = @link.receive(edit @drawing, packet) catch refusal {
    Log.line("{refusal}")
    return
  }

  @show(areas)
}

fn Host.show(self, areas: [Area]) {
  for area in areas { Console.print("author {@drawing.author} shows {area}") }
}

// Only ask for a packet when the radio can take one. Returns whether one arrived.
fn transmit(edit from: Host, edit to: Host, edit count: Int) -> Bool {
  packet = from.link.next_packet(from.drawing) else return false
  count += 1
  if count % 3 != 0 { to.hear(packet) }
  count % 3 != 0
}

fn connect(edit ship: Host, edit home: Host) {
  ship.link.try_again()  // The connection has returned.
  var count = 0
  loop {
    home_heard = transmit(edit ship, edit home, edit count)
    ship_heard = transmit(edit home, edit ship, edit count)
    if ship.link.is_in_step(ship.drawing) and home.link.is_in_step(home.drawing) { return }
    if not (home_heard or ship_heard) { ship.link.try_again() }  // There's been a silence.
  }
}

fn main() {
  var ship = Host.start(1, doodles.encode([])), home = Host.start(2, doodles.encode([]))
  sun = Line { points: [Point { x: 500, y: 80 }], radius: 40 }
  ship.draw(:stroke(sun, Color { red: 255, green: 200, blue: 0 }))
  connect(edit ship, edit home)

  // Home restarts from its latest save, so it keeps its number. It gets the sun back.
  home = Host.start(2, home.saved)
  connect(edit ship, edit home)
  if home.drawing.pixel(500, 80) is some(color) { Console.print("the sun is {color}") }
}
```

| Call | What it does |
|-|-|
| `Link.open(drawing, number, max_packet)` | Opens a link to one other device. Both give the same number for the drawing. `max_packet` is the largest that this side sends, from 200 to 65,535 bytes. |
| `next_packet(drawing)` | Returns the next packet to send, or none. Ask after each other call, and after any change to the drawing, until there's none. |
| `receive(edit drawing, packet)` | Paints the marks that the packet completes, and returns the areas to show again. Or it fails with `:damaged` or `:other_drawing`, and changes nothing. |
| `try_again()` | Has both sides ask again for what was lost. One side's call is enough. |
| `is_in_step(drawing)` | Whether the other side's latest word shows exactly the messages that the drawing holds now. After a late packet that shows something else, it's false until the link has asked and had an answer. |

- **Try again** whenever the connection returns, and after a silence that's longer than a round trip. Nothing that's lost is sure to be sent again until then. Do it now and then even in step, since the other side may have drawn or restarted unheard.
- **A link takes packets only from the one other device, and never its own.** It can't tell who sent a packet, so an echo or a third device's packet can make it say "in step" wrongly. Open a link for each other device.
- **Give a link the drawing that it was opened on.** It sees every change to that drawing, including those by other links. If you load the drawing again, open a new link. A link panics if it notices another drawing, but it can't always tell.
- **Only ask for packets while the connection is up,** since the rest are lost and have to go again.
- **Keep a link open between contacts.** It holds the part of a large mark that has arrived, so a device that restarts has to get that mark from the beginning.
- **Once both devices have restarted, throw away any packets that you still hold from before.** A link has no clock or random numbers, so one that passed between the two earlier links can happen to look fresh. That loses nothing, but may have a picture sent again, or bring a false "in step" until the next real packet.
- **Keeping out forgers is your job.** A packet has a checksum, and no signature.

### What it costs
These are all the bytes sent both ways, lost or not, in packets of up to 340. In a round, each side sends all that it has. The long drawing is 20,000 strokes of 60 points, which saves as 7.7 MB. Its points are up to 5 pixels apart. If they're scattered over the whole canvas, its strokes cost about twice as much.

| Job | Bytes | Rounds |
|-|-:|-:|
| Try again while in step | 54 | 2 |
| One new stroke of 60 points | 138 | 2 |
| New links, when both have the long drawing | 112 | 2 |
| The same, when each lacks five strokes | 11,500 | 9 |
| All of the long drawing, after a restart | 2.4 MB | 7 |
| The same, with a fifth of the packets lost, and others shuffled, repeated or stale | 3.5 MB | about 160 |
| A 128 x 128 sticker of random pixels, placed 50 times | 80,400 | 7 |
| After both restart, one of those undone and another placed | 920 | 7 |

If the connection drops after every 10 packets each way, and loses the last, that sticker takes 27 contacts. With 20 each way it takes 13. If each contact carries one packet each way, and both hosts try again at every one, its sender sends 78,000 bytes. A device on the earlier release, whose link is in tests/earlier, still catches up, but its own tries cost more, and it may miss a restart. `sh test/costs.sh` prints the costs of the long drawings.

Catching up on 100,000 mostly opaque marks takes 0.5 to 1.2 s of computing, for both sides together. When a picture arrives, each sticker that was waiting for it briefly has its own copy, as in `history`.

### The odds of a match by chance
| Check | What a match would do | Odds |
|-|-|-|
| A packet's CRC-32 | Let damage through | 1 in 2^32, or 4.29 billion, for each damaged packet. Never for one changed bit or byte, or a shortened packet |
| The drawing's number, size and paper | Mix up two drawings | Never, since they're sent in full |
| The 64-bit sum of some messages' hashes | Hide a difference, or say "in step" wrongly | 1 in 2^64 for each comparison |
| A message's 64-bit hash | Confuse two messages that have one stamp | 1 in 2^64 for each such pair |
| A picture's 128-bit hash | Give a sticker the wrong picture | 1 in 2^128 for each pair of pictures |

The hashes are SipHash-2-4 with fixed keys. core/link.stet says how the sides find what's missing.

## The demo
    stet build demo/main.stet -o tmp/demo && tmp/demo

Two people draw for three days with no connection, and then get each other's messages shuffled and twice over. It writes voyage.bmp, with the ship's copy, the child's copy, and the picture that they then share.

## How it works
A mark's stamp is its time and its author. The canvas is cut into tiles of 32 x 32, and each tile keeps the parts of marks that lie in it, in order. Each pixel has an order stamp, which is the place in that list of the newest opaque mark on it. A late opaque stroke or eraser takes only the pixels that have an older stamp, so it's drawn once, however late it is. The stamps are stored as bit planes, and are brought up to date when a late mark needs them.

Translucent marks are replayed on just the pixels where something changed beneath them, and undo replays just the pixels where the mark could be seen. `receive_all` does that once for a whole batch. Since each blend is rounded, enough translucent marks hide what's beneath them. So a tile that has had a long replay lays its top marks on black and on white, and wherever those agree, a change further down needs no replay. But each undo, even in a batch, may look through all the marks that its tiles keep, so undoing 50,000 of 100,000 marks on one spot takes seconds.

Once opaque marks cover a whole tile, it drops what's beneath them, and a late mark that's buried everywhere isn't traced at all. Every mark is still kept until it's undone, because undoing another may uncover it. Such an undo searches the older marks, and can take about as long as loading the drawing.

A redo is painted like any late mark. To have it ready, a drawing keeps each mark that its own `undo` has taken off in memory, with one copy of each picture.

A point usually takes one byte, and stickers share their pictures. A pixel takes about 5 bytes once its tile has been drawn in, and a message of under 1 KB can draw in every tile, so choose a canvas that fits in memory. A mark also takes about 150 bytes in each tile that keeps it, which is 300 KB for a translucent wash over 1920 x 1080.

`history`, `encode` and `decode` use several cores for thousands of messages. Everything else runs on the caller's thread.

## Speed
    stet build bench/voyage/main.stet -o tmp/voyage && tmp/voyage 100000

That's a long voyage of 100,000 marks on a 1920 x 1080 canvas, with every returned area read. On a shared server with four cores, it takes about 1 s, or 1.4 s without AVX-512:

| Job | Time |
|-|-|
| Draw and encode 50,000 marks, and undo one in twenty | 540 ms |
| Decode and receive the other 50,000, late and shuffled, with their undos and repeats | 270 ms |
| Save the history as bytes | 55 ms |
| Load those into a new drawing | 85 ms |

The run peaks at about 400 MB. Most of that is the history and its bytes, in which each sticker has its own copy of its picture.

bench/arrival_orders.stet times other orders of arrival, and bench/unusual.stet times tiny drawings, dots, long runs of undo and crowded spots.

### Beneath translucent strokes
`sh test/glazes.sh` times catching up on 100,000 strokes of random colors, with alpha 128 and radius 30, on 640 x 480. The hosts hand in one 340-byte packet at a time, and the times are for both sides together.

| Job | Time |
|-|-:|
| Each side has half | 7 s |
| One side has none, and a fifth of the packets are lost | 5 s |
| Only 50,000 undos are missing | 4 s |

**What's still slow** is a late mark or an undo beneath many translucent marks that don't hide it, since all of those are blended again for each packet. The first job takes 25 s with alpha 32, and about 5 minutes with alpha 8. It also takes minutes if each person keeps to one color with an alpha of 64, since one color below 128 never quite hides anything. A mark at the rim of a deep pile is slow too, if some of its pixels in a tile are hidden and others aren't. One `receive_all` of the other side's history takes seconds for any of these.

## What's proved
These hold for every call that returns. The claims are on the public calls in doodles.stet, core/drawing.stet and core/link.stet, and those about several calls are in core/rules.stet and core/envelope.stet.

For each stamp, one message *counts*: the last of that mark's draw, undos and redos, in whatever order they arrived. A mark counts unless that message is an undo. If two different marks have one stamp, only one of them can count.

**The picture**
- `pixel` and `rgba` give the color that you get by laying the marks that count on the paper, oldest first, with each blend rounded to the nearest. An eraser lays paper, so it can't affect a later mark. That holds however late a mark came, and whatever was undone. core/scene.stet defines this picture.
- Adding, undoing or redoing a mark leaves alone each pixel where a newer mark is opaque.
- `draw` lays its mark over the picture as it was, with a stamp after every one that the device has seen, whatever its clock says. The stamp's time is the clock's, moved forward no further than that takes. It fails only if a message has used the last possible time.
- Every pixel that `draw`, `undo`, `redo`, `receive` or `receive_all` changes is in an area that it returns. Those areas are on the canvas, and don't overlap.

**The messages**
- Two devices with the same size, paper and messages have the same marks and pixels, whatever the order, the repeats and the batches.
- Messages that come a second time change nothing and return no areas, whatever came in between.
- `undo` refuses exactly the stamps that are someone else's or unknown. It changes no other mark, and leaves the picture as if that one had never been drawn. Only a later redo brings it back.
- After an `undo` and then a `redo`, the picture and `newest_own_mark` are as if that mark had never been undone, whatever happened to other marks in between. That leaves out a new message under the mark's own stamp, as from a device with the same author number.
- `redo` changes no other mark, and so never brings back someone else's. It refuses exactly the stamps that are someone else's, unknown, not undone, never taken off by this drawing's `undo`, or already redone 2^56 - 1 times. A refusal changes nothing.
- `history` is exactly the messages that count, oldest first. `newest_own_mark` is this author's newest mark that counts, or none if there isn't one.

**The bytes**
- `decode` gives back what `encode` was given, so a saved history loads as the same picture.
- No bytes make `decode` panic.

**A link**
- No packet is larger than the size given.
- A packet with one bit or byte changed, or one that's cut short, is refused as damaged.
- A refusal changes neither the link nor the drawing.
- Every pixel that a packet changes is in an area that's returned.
- No packet makes the drawing forget a stamp, or go back to an earlier draw, undo or redo of a mark.

### Where the proofs stop
- **Nothing checks who made a message.** Only `undo` and `redo` refuse someone else's stamp. `receive`, `receive_all` and a link accept an undo or a redo of anyone's mark.
- **Undos and redos are ordered by counting them, and not by the clock.** So if a device restarts from an old save, keeps its author number and undoes a mark, a redo from before the restart can still bring it back.
- **The brush's shape is only tested.** The proofs take the pixels of a stroke or an eraser from the code in core/spans.stet and core/steps.stet, so they would still hold if those were the wrong pixels, or none. test/brushes.sh compares every shape in the built-in table, and some segments of every radius, with a plain painter (tests/plain.stet), and core/spans.tests compares the edges of random segments. A sticker's pixels are proved in full.
- **How large the areas are is only tested.** They're boxes around the pixels where a mark was added, undone or redone and no newer opaque one hides it, whether or not those changed. The claims would allow the whole canvas.
- **That the bytes are Stet's standard format is only tested,** against its own writer and reader. So is that `decode` refuses what that reader refuses.
- **That links catch up, add only what the other side had, and are only in step when they should be, is only tested.** test/storms.sh checks those in 5,000 random runs, with restarts, stale packets, and losses at random and in patterns, and in 5,000 more with a device on the earlier release. One step is proved, in core/contact.stet: taking in a packet's header never leaves a side in step with any total but that header's. test/crossings.sh checks that tries and late packets don't resend a picture that's known to have arrived. It's also only tested that a mark crosses a link unchanged, that a good packet is accepted, that one for another drawing is refused, and what it all costs.
- **Reading a packet's bytes is proved never to panic, but acting on them is only tested,** by core/link.tests, with nonsense under a sound checksum.
- **Of the public calls, only `decode` and `pixel` are proved never to panic.** In the other calls, indexes and sums are checked at run time. test/edges.sh plays random histories at the limits of every type.
- **Nothing is proved about time or memory.** test/digs.sh times the undos that uncover a large drawing, test/glazes.sh times what arrives beneath translucent strokes, and core/canvas.tests checks that the masks of buried and undone marks are used again.
- **The proofs are about the source, and not the vector code that it's compiled to.** So test/deep_*.sh play deep random histories on several rows of tiles, with and without AVX-512. After every call, it compares the pixels, the areas and `newest_own_mark` with the plain painter's.
