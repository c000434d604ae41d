# doodles
This Stet package lets people share a drawing over a connection that comes and goes, such as a seafarer and a child at home. Their strokes, stickers and erasures may arrive late, repeated or out of order. Once two devices have the same messages, they have the same pixels.

The package does no input or output. Your program, which is called the *host*, carries the bytes, saves the drawing, and shows the areas that each call returns.

## A first drawing
Make a project, and add this folder to it:

    stet new sketch tool empty && cd sketch
    stet add PATH/TO/THIS/FOLDER family/doodles

Put this in src/main.stet, and run it with `stet run src/main.stet`.

```stet
import family/doodles { Color, Drawing, Line, Point }

fn main() {
  // Each device has an author number of its own.
  var ship = Drawing.new(1, 640, 480), home = Drawing.new(2, 640, 480)

  // The seafarer draws the sea, but there's no connection, so the packet waits.
  sea = Line { points: [Point { x: 0, y: 400 }, Point { x: 639, y: 400 }], radius: 80 }
  change = ship.draw(:stroke(sea, Color { red: 0, green: 90, blue: 200 }), Clock.now())
  packet = doodles.encode([change.message])

  // Meanwhile, the child draws a fish.
  fish = Line { points: [Point { x: 300, y: 400 }, Point { x: 330, y: 400 }], radius: 12 }
  _ = home.draw(:stroke(fish, Color { red: 255, green: 140, blue: 0 }), Clock.now())

  // The sea arrives, and slips beneath the fish.
  if doodles.decode(packet) is some(messages) {
    for area in home.receive_all(messages) {
      if home.rgba(area) is some(rgba) { Console.print("show {rgba.size} bytes at {area}") }
    }
  }

  if home.pixel(310, 400) is some(color) { Console.print("the fish is still {color}") }
}
```

It lists the areas where the sea arrived, and then prints `the fish is still Color { red: 255, green: 140, blue: 0, alpha: 255 }`.

To see a picture, run `stet build demo/main.stet -o tmp/demo && tmp/demo` in this package's folder. It writes voyage.bmp, which shows what two people drew apart, and what they then share.

## Catching up over a link
If messages can be lost, use a `Link`. It works out what each of two devices lacks, and sends that in packets that may be lost, repeated, shuffled, damaged or days late. This program has a host's whole loop, with a radio that loses every third packet. It runs in the same way, and ends by printing the sun's color.

```stet
import family/doodles { Area, Author, Color, Drawing, Line, Link, Mark, Point }

// `saved` stands for a file.
type Host { drawing: Drawing, link: Link, saved: List<u8> }

// Only the history is saved. Each start opens a new link, here for drawing 7 and 340-byte packets.
fn Host.start(author: Author, take saved: List<u8>) -> Host {
  var drawing = Drawing.new(author, 640, 480)
  _ = drawing.receive_all(doodles.decode(saved) else panic("the save is damaged"))
  link = Link.open(drawing, 7, 340)
  Host { drawing, link, saved }
}

// Save your own marks, undos and redos before you ask for packets.
fn Host.draw(edit self, take mark: Mark) {
  change = @drawing.draw(mark, Clock.now())
  @saved = doodles.encode(@drawing.history())
  @show(change.areas)
}

fn Host.hear(edit self, packet: [u8]) {
  areas = @link.receive(edit @drawing, packet) catch refusal {
    Log.line("{refusal}")
    return
  }

  @show(areas)
}

fn Host.show(self, areas: [Area]) {
  for area in areas { Console.print("author {@drawing.author} shows {area}") }
}

// Only ask for a packet when the radio can take one. Returns whether one arrived.
fn transmit(edit from: Host, edit to: Host, edit count: Int) -> Bool {
  packet = from.link.next_packet(from.drawing) else return false
  count += 1
  if count % 3 != 0 { to.hear(packet) }
  count % 3 != 0
}

fn connect(edit ship: Host, edit home: Host) {
  ship.link.try_again()  // The connection has returned.
  var count = 0
  loop {
    home_heard = transmit(edit ship, edit home, edit count)
    ship_heard = transmit(edit home, edit ship, edit count)
    if ship.link.is_in_step(ship.drawing) and home.link.is_in_step(home.drawing) { return }
    if not (home_heard or ship_heard) { ship.link.try_again() }  // There's been a silence.
  }
}

fn main() {
  var ship = Host.start(1, doodles.encode([])), home = Host.start(2, doodles.encode([]))
  sun = Line { points: [Point { x: 500, y: 80 }], radius: 40 }
  ship.draw(:stroke(sun, Color { red: 255, green: 200, blue: 0 }))
  connect(edit ship, edit home)

  // Home restarts from its latest save, so it keeps its number. It gets the sun back.
  home = Host.start(2, home.saved)
  connect(edit ship, edit home)
  if home.drawing.pixel(500, 80) is some(color) { Console.print("the sun is {color}") }
}
```

## What a host has to do
The package can't check these duties, so each says what goes wrong without it.

### For every drawing
1. **Give each device an author number of its own, and all of them the same size and paper.** Two devices with one number count as one person. They can undo and redo each other's marks, and if two of their marks get the same stamp, one vanishes.
2. **Save each of your own marks, undos and redos before you send it or ask for packets.** A device that restarts without a mark that it sent may use that stamp again, and then one of the two marks is lost.
3. **If a device starts from anything but its latest save, give it an author number that the drawing has never used, before it draws or undoes.** That goes for a backup, an older save, or an empty start after the save was lost. Catching up then brings back all that the other side has of its work, though it can only erase those marks, and can't undo or redo them. A mark that's neither in the backup nor on another device is gone.
   - Under its old number, a new mark may take the stamp of one that the backup lacks, above all if anyone's clock has been fast. One of the two then vanishes on both sides, with no warning. A mark that it undoes may also come back, because of a redo from before the restore, and has to be undone again.
   - There are only 256 numbers, so keep track of them apart from the backup, or catch up before you choose. Even then, the history doesn't show a device that hasn't drawn yet, or whose marks are still on their way.
4. **Add a checksum to the bytes of `encode`, whether you save them or send them.** They have none, so a damaged save may load as a different drawing.
5. **Check who sent each message or packet, and limit its size.** Nothing is signed. Anyone who can send a message can undo or redo anyone's mark, or put a different mark in its place. One forged message with the last possible time stops everyone from drawing, for good: `draw` fails with `OutOfStamps` on each device that it reaches, though receiving, undoing and redoing still work.
6. **Choose a canvas that fits in memory, at about 5 bytes a pixel.** A stroke of under 1 KB can make the package use all of that, which is 5 GB on the largest canvas.
7. **Before anyone redoes a mark, update any device whose release has no redo.** Such a device never gets the redone mark, refuses some sound packets, and is never in step again. Nor can it read a save that has a redo. Without redos, its saves and packets have the same format as today's.

### For a link
8. **Open a link for each other device, and give it only that device's packets, never its own.** It can't tell who sent a packet, so an echo or a third device's packet can make it say "in step" while the other side has nothing.
9. **Give a link the drawing that it was opened on, and open a new link if you load the drawing again.** A link sees every change to its drawing, including those by other links. If it's given another drawing, it may panic, or both sides may say "in step" with different pictures.
10. **Ask for packets after each other call and each change to the drawing, until there are none, but only while the connection is up.** The rest are lost and have to go again. A host that never noticed the drops paid 93 MB for a drawing that costs 2.4 MB.
11. **Call `try_again` whenever the connection returns, and after a silence that's longer than a round trip.** Nothing that's lost is sure to be sent again until then. Do it now and then even in step, since the other side may have drawn or restarted unheard.
12. **Keep a link open between contacts.** It holds the part of a large mark that has arrived. A device that restarts has to get that mark from the beginning, so one that restarts between short contacts may never get it.
13. **Once both devices have restarted, throw away any packets that you still hold from before.** A link has no clock or random numbers, so such a packet can look fresh. That loses nothing, but may have a picture sent again, or bring a false "in step" until the next real packet.

## Limits that remain
- **After one mark with a date in the future, an older eraser can rub out newer work.** Until that date comes, marks that are made apart are ordered by how many each side has made, and not by when. Undoing the misdated mark doesn't help. So if the seafarer draws and then erases a spot, and the child draws a dot there six days later, the dot vanishes when they catch up. If the child then draws it again, it stays.
- **A picture that fits in one large packet may be paid for twice,** if the hosts keep trying again while word of it is on its way.
- **Many large stickers take much memory.** When their picture arrives, and in `history`, each has its own copy. Catching up on one 512 x 512 picture that was placed 1,000 times took 1.2 GB.
- **Catching up beneath very many faint strokes is slow.** For 100,000 marks, it takes about 1 s if they're mostly opaque, and 4 to 7 s with alpha 128. But it takes 25 s with alpha 32, and minutes with alpha 8, or if each person keeps to one color with an alpha of 64.

[COSTS.md](COSTS.md) has the measured bytes, times and memory.

## The calls
A *mark* is one of these:
- `:stroke(line, color)`, by a round brush with a radius from 0 to 255. It's translucent if the color's alpha is below 255.
- `:eraser(line)`, which brings back the paper where older marks were.
- `:sticker(corner, picture)`, an RGBA picture with an alpha for each pixel.

A *message* is a stamp and an action. The *stamp* is a mark's time and author, which name it and give its place in the order. The action is `:draw(mark)`, `:undo`, `:redo(number, mark)` or `:undo_redo(number)`, where the number counts that mark's redos. `action.mark()` gives the mark of a draw or a redo.

| Call | What it does |
|-|-|
| `Drawing.new(author, width, height, paper)` | Makes one device's copy, up to 32,768 pixels each way. The paper is an opaque color, white unless you give one, and has to be the same on every device. |
| `draw(mark, now)` | Adds a mark on top. Returns a `Change`, with the `message` to send and the `areas` to show again. |
| `undo(stamp)` | Takes back one of this author's marks, and returns a `Change`. It refuses anyone else's. |
| `redo(stamp)` | Puts a mark that `undo` took off back in its old place in the order, and returns a `Change`. It fails with `:not_yours` for anyone else's stamp, and with `:nothing_to_redo` unless the mark is undone and this device has itself taken it off since it started. |
| `newest_own_mark()` | Returns the stamp that an undo button should pass. |
| `receive(message)`, `receive_all(messages)` | Paints what has arrived, and returns the areas to show again. They don't overlap. |
| `rgba(area)`, `pixel(x, y)` | Reads the picture. `whole_area()` is all of it. |
| `history()` | Returns all the messages that count. Save them, and pass them to a new drawing's `receive_all` to load it. They leave out an undone mark, so that can't be redone after a restart. |
| `encode(messages)`, `decode(bytes)` | Turns messages into bytes and back. |
| `Link.open(drawing, number, max_packet)` | Opens a link to one other device. Both give the same number for the drawing. `max_packet` is the largest that this side sends, from 200 to 65,535 bytes. |
| `next_packet(drawing)` | Returns the next packet to send, or none. |
| `receive(edit drawing, packet)` | Paints the marks that the packet completes, and returns the areas to show again. Or it fails with `:damaged` or `:other_drawing`, and changes nothing. |
| `try_again()` | Has both sides ask again for what was lost. One side's call is enough. |
| `is_in_step(drawing)` | Says whether the other side's latest word shows exactly the messages that the drawing holds now. After a late packet that shows something else, it's false until the link has asked and had an answer. |

## What's proved
These hold for every call that returns. The claims are on the public calls in doodles.stet, core/drawing.stet and core/link.stet. The laws about several calls are in core/rules.stet, and those about damaged packets are in core/envelope.stet.

For each stamp, one message *counts*: the last of that mark's draw, undos and redos, in whatever order they arrived. A mark counts unless that message is an undo. If two different marks have one stamp, only one of them can count. What's said of someone else's stamps is only about `undo` and `redo`, since nothing checks who made a message that's received.

**The picture**
- `pixel` and `rgba` give the color that you get by laying the marks that count on the paper, oldest first, with each blend rounded to the nearest. An eraser lays paper, so it can't affect a later mark. That holds however late a mark came, and whatever was undone. core/scene.stet defines this picture.
- Adding, undoing or redoing a mark leaves alone each pixel where a newer mark is opaque.
- `draw` lays its mark over the picture as it was, with a stamp after every one that the device has seen, whatever its clock says. The stamp's time is the clock's, moved forward no further than that takes. It fails only if a message has used the last possible time.
- Every pixel that `draw`, `undo`, `redo`, `receive` or `receive_all` changes is in an area that it returns. Those areas are on the canvas, and don't overlap.

**The messages**
- Two devices with the same size, paper and messages have the same marks and pixels, whatever the order, the repeats and the batches.
- Messages that come a second time change nothing and return no areas, whatever came in between.
- `undo` refuses exactly the stamps that are someone else's or unknown. It changes no other mark, and leaves the picture as if that one had never been drawn. Only a later redo brings it back.
- After an `undo` and then a `redo`, the picture and `newest_own_mark` are as if that mark had never been undone, whatever happened to other marks in between. That leaves out a new message under the mark's own stamp, as from a device with the same author number.
- `redo` changes no other mark, and so never brings back someone else's. It refuses exactly the stamps that are someone else's, unknown, not undone, never taken off by this drawing's `undo`, or already redone 2^56 - 1 times. A refusal changes nothing.
- `history` is exactly the messages that count, oldest first. `newest_own_mark` is this author's newest mark that counts, or none if there isn't one.

**The bytes**
- `decode` gives back what `encode` was given, so a saved history loads as the same picture.
- No bytes make `decode` panic.

**A link**
- No packet is larger than the size given.
- A packet with one bit or byte changed, or one that's cut short, is refused as damaged.
- A refusal changes neither the link nor the drawing.
- Every pixel that a packet changes is in an area that's returned.
- No packet makes the drawing forget a stamp, or go back to an earlier draw, undo or redo of a mark.

## What's only tested
- **That links catch up, add only what the other side had, and are only in step when they should be, is only tested.** test/storms.sh checks those in 5,000 random runs with restarts, stale packets and losses, and in 5,000 more with a device on the earlier release. One step is proved, in core/contact.stet: taking in a packet's header never leaves a side in step with any total but that header's.
- **So is the rest of what a link does.** Tests check that a mark crosses unchanged, that a good packet is accepted, that one for another drawing is refused, that a picture which is known to have arrived isn't sent again, and what it all costs.
- **The brush's shape is only tested,** against a plain painter (tests/plain.stet). The proofs take the pixels of a stroke or an eraser from the code in core/spans.stet and core/steps.stet, so they would still hold if those were the wrong pixels, or none. A sticker's pixels are proved in full.
- **How large the areas are is only tested.** They're boxes around the pixels where a mark was added, undone or redone and no newer opaque one hides it, whether or not those changed. The claims would allow the whole canvas.
- **That the bytes are Stet's standard format is only tested,** against its own writer and reader. So is that `decode` refuses what that reader refuses.
- **That calls don't panic is mostly only tested.** It's proved of `decode`, `pixel` and reading a packet's bytes. Elsewhere, indexes and sums are checked at run time. test/edges.sh plays random histories at the limits of every type, and core/link.tests gives a link nonsense under a sound checksum.
- **Nothing is proved about time or memory.** test/digs.sh times the undos that uncover a large drawing, test/glazes.sh times what arrives beneath translucent strokes, and core/canvas.tests checks that the masks of buried and undone marks are used again.
- **The vector code that the source is compiled to is only tested.** The scripts test/deep_*.sh compare every answer with the plain painter's, with and without AVX-512.

A link also relies on its checks not matching by chance. Random damage passes a packet's CRC-32 once in 2^32 times. A 64-bit hash hides a difference between messages, or brings a false "in step", once in 2^64 comparisons. Two pictures are mixed up once in 2^128 pairs. The hashes are SipHash-2-4 with fixed keys. A drawing's number, size and paper are sent in full, so those never match by chance.

## Working on the package
| Where | What's there |
|-|-|
| NOTES.md | It has the rules that must always hold, and the finer ones that this page leaves out. |
| doodles.stet, core/ | These are the package. The tops of core/tile.stet and core/link.stet say how it paints and how it catches up. core/proofs has the terms and lemmas for the proofs about painting. |
| tests/ | These are the quick tests of the public calls, and the helpers that all tests share. `stet test` runs them, and the .tests files that lie beside the modules. |
| test/ | These are the long tests, as scripts that only `stet test --scripts` runs. Most build and run an optimized program from tests/programs. |
| tests/earlier | This is the link of the *earlier release* (commit 4f443d4), which has redo, and which ships may still run. A device on it catches up with today's, but its own tries cost more, and it may miss a restart. |
| bench/, demo/ | These are the benchmarks and the demo. |

A change has to pass `stet prove --thorough`, and then `stet test --thorough --scripts`.
