# Notes

## Open questions
- **What is "the agreed order"?** SPEC.md doesn't say. We order marks by the time at which they were made, and move a slow clock forward so that a new mark is always above all that its author has seen. So an eraser also rubs out an earlier mark that its author hadn't received yet.
- **May one person undo the other's stroke?** We say no. They can erase it, and that eraser can be undone.
- **May a mark be lost when a device restarts from an older save?** Today it can. While a device's clock is behind the newest mark, it counts on from that mark's time. So if it sends a mark, restarts without it and draws again, both marks get one stamp, and only one is kept. README.md tells hosts to save before they send. The alternative is a random number in each stamp, which changes the messages and the saved bytes.
- **Should the bytes have a checksum?** We leave that to the host. About one flipped bit in four reads as a different, valid message, which then spreads to the other device. A checksum would refuse those, but changes the bytes.

## Rules that must always hold
1. Once we both have the same marks, we see the same picture, in whatever order they came.
2. Getting something twice changes nothing.
3. An eraser rubs out only what came before it, and never a later mark.
4. Undoing my stroke never takes away your work. The picture is as if I had never drawn it.
5. What I draw now goes on top of everything that I can see, even if my clock is wrong.
6. The screen never goes stale: every pixel that a call changes is in an area that it returns.
7. What I save or send reads back as it was, and damaged bytes never crash the reader.

## Other rules
- Of two marks made in the same millisecond, the one with the higher author number is on top.
- If one device's clock is far ahead, then until real time catches up, marks made apart are ordered by how many each side has made, and not by when.
- If two different marks have one stamp, as when two devices share an author number, every device keeps the same one and drops the other.
- Two devices that share an author number count as one person, so each can undo the other's marks.
- An undo is for good, even if it arrives before its mark. To redo, draw the mark again, which puts it on top.
- Undoing an eraser brings back what it rubbed out, whoever drew it.
- A line is 2 * radius + 1 pixels wide, with round ends and hard edges. One point makes a dot, and a line with none draws nothing.
- A translucent stroke doesn't get darker where it crosses itself. Each translucent mark is blended in turn, on the color values as they are, rounded to the nearest.
- What lies off the canvas isn't painted, but stays in the history.
- A returned area may include pixels that didn't change, or have none that did, as for an invisible stroke, or a mark that comes in one batch with its undo.
- If a forged message uses the last possible time, over a million years away, `draw` fails with `OutOfStamps` from then on. Receiving and undoing still work.
