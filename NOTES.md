# Notes

## Open questions
- May a host give each link a fresh number, such as a count of its starts? Without one, once both devices have restarted, a late packet between their earlier links can have the very bytes of a fresh one. It may then bring a false "in step" until the next real packet, or have a picture sent again, against rules 9 and 15. Curing that needs a new kind of packet too. For now, it's a limit in README.md.
- A picture that fits in one large packet may go twice if the hosts keep trying while word of it is on its way. Is that against rule 15? For now it isn't, since a limit of 130,000 bytes for a picture of 57,600 allows it, and one repeat is what gets a packet past some patterns of loss.

## Rules that must always hold
1. Once we both have the same marks, we see the same picture, in whatever order they came.
2. Getting something twice changes nothing.
3. An eraser rubs out only what came before it, and never a later mark.
4. Undoing my stroke never takes away your work. The picture is as if I had never drawn it.
5. What I draw now goes on top of everything that I can see, even if my clock is wrong.
6. The screen never goes stale: every pixel that a call changes is in an area that it returns.
7. What I save or send reads back as it was, and damaged bytes never crash the reader.
8. Nobody undoes another's mark. They can erase it, and that eraser can be undone.
9. If a link's packets keep getting through and the hosts keep trying again, we both end with all of each other's messages. Neither side says that it's in step unless the other has shown that it held exactly what this one holds now, and never when the other's latest word shows something else.
10. No packet is larger than the size that its link was given.
11. Whatever happens to the packets, a link only adds messages that the other side really had.
12. A packet that's damaged, shortened or for another drawing is refused, and changes nothing. No bytes crash a link.
13. After a redo, the picture is as if I had never undone that mark.
14. Nobody brings back another's mark.
15. Neither trying again nor a late packet makes me pay for a large mark all over again.
16. A device still catches up with one on the release of 2027-01-08, whose link is in tests/earlier.

## Other rules
- The agreed order is by the time at which marks were made, with a slow clock moved forward so that a new mark is above all that its author has seen. So an eraser also rubs out an earlier mark that its author hadn't received yet.
- A stamp is only a time and an author, so a host saves its own marks before it sends them or asks for packets. A device that starts from anything but its latest save takes an unused author number before it draws or undoes.
- The bytes of `encode` have no checksum. Only a link's packets do.
- Of two marks made in the same millisecond, the one with the higher author number is on top.
- If one device's clock is far ahead, then until real time catches up, marks made apart are ordered by how many each side has made, and not by when.
- If two different marks have one stamp, as when two devices share an author number, every device keeps the same one and drops the other. One that has been redone more often is kept first.
- Two devices that share an author number count as one person, so each can undo the other's marks.
- An undo lasts until its author redoes the mark, even if it arrives before that mark. Of a mark's undos and redos, the last that was made counts, in whatever order they arrive.
- Only a call of `undo` that takes a mark off lets this device redo it. An undo that's received or loaded doesn't, and nor does undoing a mark that's already undone. Any such call since it started will do, and it needn't be the mark's latest undo.
- A redo brings back the mark that this device took off, even if a different one with that stamp has arrived since.
- If two devices with one author number undo and redo a mark while apart, the one that has redone it more often wins, and in a tie an undo wins. The same goes for a device that restarts from an old save and keeps its number.
- If a forged message says that a mark has been redone 2^56 - 1 times, it can still be undone, but `redo` then fails with `:nothing_to_redo`.
- Undoing an eraser brings back what it rubbed out, whoever drew it.
- A line is 2 * radius + 1 pixels wide, with round ends and hard edges. One point makes a dot, and a line with none draws nothing.
- A translucent stroke doesn't get darker where it crosses itself. Each translucent mark is blended in turn, on the color values as they are, rounded to the nearest.
- What lies off the canvas isn't painted, but stays in the history.
- A returned area may include pixels that didn't change, or have none that did, as for an invisible stroke, or a mark that comes in one batch with its undo.
- If a forged message uses the last possible time, over a million years away, `draw` fails with `OutOfStamps` from then on. Receiving and undoing still work.
- A link catches up every message that counts, whoever made it and however it got there. A mark is painted whole, as soon as it has arrived.
- A mark that's undone before its sending begins travels only as its undo, and one that's redone by then only as its redo.
- A sticker's picture isn't sent to a side that has it in a mark that counts. There are two exceptions, where the sender can't know: a new picture that fits in one packet goes with its sticker if the sides were in step, and a request that was made before the picture arrived may still be answered.
- Trying again doesn't resend what the other side is known to have. Until word comes, tries may repeat up to 2,000 bytes of the latest packets. A larger packet is repeated only once, and only after four tries have got nowhere.
- A link keeps the part of a picture that has arrived until the rest comes or the link is closed, even if its sticker is undone.
- A dropped connection doesn't make a large mark start again, and a device that restarts gets everything back over a new link.
- Two sides that are in step send nothing until a drawing changes, a packet arrives or a host says to try again. A small new mark then travels in the very next packet.
- "In step" is about the last word from the other side. It ends as soon as that side is heard to hold something else. If that packet could be either late or from a restart, the side asks, and isn't in step until it has an answer. If the question or its answer is lost, that takes a try.
- If each side has a different mark under one stamp, both marks may travel before the usual one is kept.
