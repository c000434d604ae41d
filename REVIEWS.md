# Reviews

## 2027-01-08, of e2e16eb
Three bugs, all in links. None loses a mark or paints a wrong pixel, and I found none in drawing, undo, redo or saving. `Pair`, `dash` and `noisy_sticker` below are from tests/hosts.stet.

### What I tried
- 20,000 random runs of two or three linked devices, with long delays, losses, stale packets, restarts, undos and redos. All ended in step and silent, with the plain painter's history and sampled pixels.
- Catching up on 100,000 marks when each side has half: mixed marks, clashing stamps, and only translucent strokes. Undoing 100,000 mixed marks in turn, and redoing them in random order.
- Two million damaged saves, every cut of one, a save inside a sticker, and `rgba` at the limits of Int.
- The release before redo, linked to this one. With no redos, they caught up and saved the same bytes.
- Restarts with a lost first packet, retries in the largest packets, and the gaps listed below.

### Bugs, worst first
**1. Catching up takes minutes when both people have painted with translucent brushes.**
- Input: on 640 x 480, each side has 50,000 strokes of its own, made in turn by the clock. Each has radius 30, alpha 128 and 60 points, starts at a random place, and moves up to 5 pixels each way at a step. They open new links with 340-byte packets, and nothing is lost (`Pair.new(ship, home, setup).settle()`).
- Right: seconds. The link's ticket says "Catching up on 100,000 marks should take seconds of computing", and README.md says 0.5 to 1.2 s. Giving each side the other's marks by `receive_all` takes 1 s.
- Seen: 507 s, with the right picture. It's 22 s with 10,000 each, and 85 s with 20,000. On 1920 x 1080, 50,000 each take 85 s. The voyage's mixed marks take 1.2 s. README.md warns of a late mark beneath translucent ones, but its cure is a batch, which a link's host can't ask for.

**2. Each retry can send a picture again to a side that's known to have it.**
- Input: packets of up to 65,535 bytes, and new links. The ship places a 120 x 120 sticker (`noisy_sticker(1, 120)`), and home one of 512 x 512 (`noisy_sticker(2, 512, 500)`). At each contact, both try again, each makes one packet, and both packets arrive.
- Right: the ship's 57,600-byte picture goes once, or twice if home's answer is still on its way. NOTES.md says that a picture isn't sent to a side that has it, except "where the sender can't know", and the ticket's link charges for each byte.
- Seen: home has the sticker after the 8th contact, and the ship hears from home in every one. The ship sends the whole picture 17 more times, for 1,038,282 bytes in all. The waste is one packet for each retry, so it matters most with large packets.

**3. A side still says that it's in step after hearing that a restarted device holds something else.**
- Input: with 340-byte packets, home places a 128 x 128 sticker, and both get in step. Home restarts from a complete save, and its new link's first packet is lost. Home then draws five strokes (`dash`). After each, every packet from either side arrives.
- Right: the ship's `is_in_step` is false from the first of those packets. NOTES.md says that being in step "ends when that side is heard to hold something else, as after a restart".
- Seen: it's true after all five, with 1 message against home's 6, and the ship sends nothing. In a like run where home restarted empty, it was also true after home's first retry had arrived. The sides did catch up once the ship answered a retry.

### Known gaps, for the owner to decide
README.md or NOTES.md names each of these. I tried them, and they could hurt a user.
- **Drawing after a restart from an old save can lose a mark, with no warning.** The ship draws with its clock 8 hours fast. Home gets that mark, draws A and sends it. It restarts from a save without A, and two hours later draws B before catching up. Both get one stamp, and A vanishes on both sides. If A had been undone, B vanishes. Saving before sending doesn't help a device that's restored from a backup.
- **An undo after such a restart can be reversed.** Home draws, saves, undoes and redoes a mark. It restarts from that save, and undoes the mark. Catching up brings it back.
- **A link that's given a reloaded drawing can stay wrongly in step.** The ship loaded a save in which its only mark was undone, and kept its link. Nothing panicked, and after a retry both sides said "in step" with different histories.
- **One redo shuts out a device on the release before redo.** It never gets that mark or gets in step again, refuses some sound packets, and can't read the other's save.
- **A damaged save can load as another drawing.** Of 1,016 single flipped bits in one save, 356 decoded as other messages. Every cut was refused.
- **Anyone who can send a message can undo or redo anyone's mark.** A forged redo even brought back a different mark under that stamp.
- **Two devices with one author number can redo each other's undos,** and of two marks with one stamp, a redo brings back the one that this device took off. Both are open questions in NOTES.md.
- **Catching up on many large stickers takes much memory.** One 512 x 512 picture, placed 1,000 times, is 1.3 MB of packets, and the run peaked at 1.2 GB.

## 2027-01-08, of d4b297d
A second review, of what the first didn't try. The code hasn't changed since, so bugs 1 to 3 stand. I found two more ways to meet bug 1, and one small new bug. None loses a mark or paints a wrong pixel.

### What I tried
- 70 long catch-ups, of up to 20,000 strokes or two 1 MB pictures, over links that are slow, lopsided, shuffled, cut every 20 packets, or lose up to 60%. All ended in step.
- A large mark that's interrupted on its way: by either side's restart, a late packet, an undo and a redo, or its picture arriving some other way.
- The time of undos, redos, wipes and catching up, on 100,000 strokes from radius 0 to 255. Opaque ones took at most 14 s. The voyage's mixed marks took 1.3 s over a shuffled, lossy link.
- 400,000 lines against the plain painter, with far ends, slopes that put pixels exactly on the edge, and lengths around 64 and 128 points. Every pixel matched.
- Two washes over all of a 32,768 x 32,768 canvas, read back in one `rgba` of 4 GB.
- JavaScript and Wasm builds. Both give the native digest for 20 of bench/squalls.stet's histories, and pass tests/catching_up.tests.
- A save from before the tuning (0b63a5a), with clashes and undos. It loads as the same pixels, and saves as the same bytes.
- Bytes made to hurt `decode`: millions of levels deep, false counts, and a save twice over. Each was refused at once.
- The demo, test/costs.sh against README.md's table, and the gaps listed below.

### Bugs, worst first
**1, again. Catching up also takes minutes when only one side has translucent strokes, or when only undos are missing.** A cure should be tried on these too.
- Input: 100,000 strokes as in bug 1, each in a random red, on 640 x 480 with 340-byte packets and new links.
  - (a) The ship has them all, and home is empty. In each round, one packet in five is lost each way, and both try again after a round in which nothing arrives.
  - (b) Both have them all, and home also has an undo for every second one. Nothing is lost.
- Right: seconds, as the link's ticket says. With no losses (a) takes 1 s, and giving (b)'s undos to `receive_all` takes 2 s.
- Seen: 246 s for (a), and 171 s for (b), beside other jobs on the machine. With 20,000 strokes, they take 11 s and 7 s.

**4. One late packet from before a restart makes a large mark start again.**
- Input: both are in step on an empty drawing, with 340-byte packets. While the connection is down, the ship tries again 300 times, and sends a packet each time. The last is held up, and the rest are lost. The ship restarts from a complete save, and both get in step. It places `noisy_sticker(1)`, and the sides take 200 turns each, which carry most of the picture. The held packet then reaches home, both try again, and nothing more is lost.
- Right: about 78,000 bytes for the sticker, as without that packet. The link's ticket says that packets may be "days late, even from before either side restarted". It and NOTES.md say that a dropped connection doesn't make a large mark start again.
- Seen: home says that it's in step, without the sticker, and the whole picture is sent again, for 155,364 bytes in all. It also happens with 150 tries and 100 turns, but not with 100 of each.

### Known gaps, for the owner to decide
README.md or NOTES.md names or implies each of these. I tried them, and they could hurt a user.
- **One mark with a wrong date lets an older eraser rub out newer work, until that date comes.** The ship draws once with its clock a year ahead, undoes that, and both get in step. From then on both clocks are right. While apart, the ship draws a stroke and then erases a spot, and six days later home draws a dot there. Catching up erases the dot.
- **One forged message stops everyone from drawing, for good.** An undo with the last possible time crossed the link, and `draw` failed on both sides. Home restarted empty, caught up, and failed again.
- **A link says "in step" on the word of any device, even its own.** That happened with its own packets echoed back, and with a third device's, while home had nothing. README.md's warning, to give a link "only its own device's packets", can be read as asking for the echo.
- **A device that restarts between short contacts never gets a large mark.** With a restart of home before each contact of 100 packets each way, a 128 x 128 sticker hadn't arrived after 100 contacts and 3.3 MB.
- **A host that doesn't notice a dropped connection pays many times over.** README.md says to ask for packets "until there's none". If a host sends all of those, and only the first 20 each way of each contact arrive, the long drawing costs 93 MB and not 2.4 MB.
- **A message of 744 bytes takes 5 GB** on the largest canvas. It's one stroke of 140 points and radius 255.
