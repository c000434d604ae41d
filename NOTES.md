# Notes

## Rules that must always hold
1. Once we both have the same marks, we see the same picture, in whatever order they came.
2. Getting something twice changes nothing.
3. An eraser rubs out only what came before it, and never a later mark.
4. Undoing my stroke never takes away your work. The picture is as if I had never drawn it.
5. What I draw now goes on top of everything that I can see, even if my clock is wrong.
6. The screen never goes stale: every pixel that a call changes is in an area that it returns.
7. What I save or send reads back as it was, and damaged bytes never crash the reader.
8. Nobody undoes another's mark. They can erase it, and that eraser can be undone.
9. If a link's packets keep getting through and the hosts keep trying again, we both end with all of each other's messages. Neither side says that it's in step unless the other has shown that it held exactly what this one holds now, and never when the other's latest word shows something else. If that word could be either late or from a restart, the side asks, and isn't in step until it has an answer. If the question or its answer is lost, that takes a try.
   - Its limit: a late packet from before both sides restarted may bring a false "in step", until the next real packet.
10. No packet is larger than the size that its link was given.
11. Whatever happens to the packets, a link only adds messages that the other side really had.
12. A packet that's damaged, shortened or for another drawing is refused, and changes nothing. No bytes crash a link.
13. After a redo, the picture is as if I had never undone that mark.
14. Nobody brings back another's mark.
15. Neither trying again, a dropped connection nor a late packet makes me pay for a large mark all over again. A try never resends what the other side is known to have. Until word comes, tries may repeat up to 2,000 bytes of the latest packets.
    - Its first limit: a picture that fits in one large packet may go twice while word of it is on its way. Such a packet is repeated only once, and only after four tries have got nowhere.
    - Its second limit: a late packet from before both sides restarted may have a picture sent again.
16. A device catches up with one on the earlier release, whose link is kept in tests/earlier.

## Other rules
**The order**
- The agreed order is by the time in each mark's stamp, and within a millisecond the higher author number is on top. So an eraser also rubs out an earlier mark that its author hadn't received yet.
- Two devices with one author number can disagree about a stamp, and so can one device before and after it restarts from an old save. Every device then keeps the same message and drops the other: the one with more redos, then an undo, and then a choice that depends only on the two marks. Both marks may cross a link before one is dropped.

**Undo and redo**
- Only a call of `undo` that takes a mark off lets this device redo it. An undo that's received or loaded doesn't, and nor does undoing a mark that's already undone. Any such call since it started will do, and it needn't be the mark's latest undo. The redo brings back the mark that this device took off, even if a different one with that stamp has arrived since.
- Undoing an eraser brings back what it rubbed out, whoever drew it.

**Painting**
- A line is 2 * radius + 1 pixels wide, with round ends and hard edges. One point makes a dot, and a line with none draws nothing.
- A translucent stroke doesn't get darker where it crosses itself. Blending works on the color values as they are, with no gamma.
- What lies off the canvas isn't painted. A mark that paints nothing still stays in the history.
- A returned area may include pixels that didn't change, or have none that did, as for an invisible stroke, or a mark that comes in one batch with its undo.

**Links**
- A link catches up every message that counts, whoever made it and however it got there. A mark is painted whole, as soon as it has arrived.
- Two sides that are in step send nothing until a drawing changes, a packet arrives or a host says to try again. A small new mark then travels in the very next packet.
- A mark that's undone before its sending begins travels only as its undo, and one that's redone by then only as its redo.
- A sticker's picture isn't sent to a side that has it in a mark that counts. There are two exceptions, where the sender can't know: a new picture that fits in one packet goes with its sticker if the sides were in step, and a request that was made before the picture arrived may still be answered.
- A link keeps the part of a picture that has arrived until the rest comes or the link is closed, even if its sticker is undone.
