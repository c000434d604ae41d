# What it costs
The times are from a shared server with four cores.

## Bytes on a link
These are all the bytes sent both ways, lost or not, in packets of up to 340. In a round, each side sends all that it has. The long drawing is 20,000 strokes of 60 points, which saves as 7.7 MB. Its points are up to 5 pixels apart. If they're scattered over the whole canvas, its strokes cost about twice as much.

| Job | Bytes | Rounds |
|-|-:|-:|
| Try again while in step | 54 | 2 |
| One new stroke of 60 points | 138 | 2 |
| New links, when both have the long drawing | 112 | 2 |
| The same, when each lacks five strokes | 11,500 | 9 |
| All of the long drawing, after a restart | 2.4 MB | 7 |
| The same, with a fifth of the packets lost, and others shuffled, repeated or stale | 3.5 MB | about 160 |
| A 128 x 128 sticker of random pixels, placed 50 times | 80,400 | 7 |
| After both restart, one of those undone and another placed | 920 | 7 |

If the connection drops after every 10 packets each way, and loses the last, that sticker takes 27 contacts. With 20 each way it takes 13. If each contact carries one packet each way, and both hosts try again at every one, its sender sends 78,000 bytes. A redo carries its whole mark, so it costs a few bytes more than drawing that did.

`sh test/costs.sh` and `sh test/costs_scattered.sh` print the costs of the long drawings.

## Time
    stet build bench/voyage/main.stet -o tmp/voyage && tmp/voyage 100000

That's a long voyage of 100,000 marks on a 1920 x 1080 canvas, with every returned area read. It takes about 1 s, or 1.4 s without AVX-512:

| Job | Time |
|-|-|
| Draw and encode 50,000 marks, and undo one in twenty | 540 ms |
| Decode and receive the other 50,000, late and shuffled, with their undos and repeats | 270 ms |
| Save the history as bytes | 55 ms |
| Load those into a new drawing | 85 ms |

Catching up on 100,000 mostly opaque marks takes 0.5 to 1.2 s of computing, for both sides together. `history`, `encode` and `decode` use several cores for thousands of messages. Everything else runs on the caller's thread.

The canvas is cut into tiles of 32 x 32, and each tile keeps the parts of marks that lie in it, until opaque marks bury them. Each undo, even in a batch, may look through all that its tiles keep, so undoing 50,000 of 100,000 marks on one spot takes seconds. An undo that uncovers buried marks can take about as long as loading the drawing.

bench/arrival_orders.stet times other orders of arrival, and bench/unusual.stet times tiny drawings, dots, long runs of undo and crowded spots.

### Beneath translucent strokes
`sh test/glazes.sh` times catching up on 100,000 strokes of random colors, with alpha 128 and radius 30, on 640 x 480. The hosts hand in one 340-byte packet at a time, and the times are for both sides together.

| Job | Time |
|-|-:|
| Each side has half | 7 s |
| One side has none, and a fifth of the packets are lost | 5 s |
| Only 50,000 undos are missing | 4 s |

**What's still slow** is a late mark or an undo beneath many translucent marks that don't hide it, since all of those are blended again for each packet. The first job takes 25 s with alpha 32, and about 5 minutes with alpha 8. It also takes minutes if each person keeps to one color with an alpha of 64, since one color below 128 never quite hides anything. A mark at the rim of a deep pile is slow too, if some of its pixels in a tile are hidden and others aren't. One `receive_all` of the other side's history takes seconds for any of these.

## Memory
The long voyage peaks at about 400 MB. Most of that is the history and its bytes, in which each sticker has its own copy of its picture.

A drawing keeps every mark until it's undone, because undoing another may uncover it. To have a redo ready, it also keeps each mark that its own `undo` has taken off. A point usually takes one byte, and stickers share their pictures.

A pixel takes about 5 bytes once its tile has been drawn in. A mark also takes about 150 bytes in each tile that keeps it, which is 300 KB for a translucent wash over 1920 x 1080.
