# Reviews

## 2027-01-08, of e2e16eb
Three bugs, all in links. None loses a mark or paints a wrong pixel, and I found none in drawing, undo, redo or saving. `Pair`, `dash` and `noisy_sticker` below are from tests/hosts.stet.

### What I tried
- 20,000 random runs of two or three linked devices, with long delays, losses, stale packets, restarts, undos and redos. All ended in step and silent, with the plain painter's history and sampled pixels.
- Catching up on 100,000 marks when each side has half: mixed marks, clashing stamps, and only translucent strokes. Undoing 100,000 mixed marks in turn, and redoing them in random order.
- Two million damaged saves, every cut of one, a save inside a sticker, and `rgba` at the limits of Int.
- The release before redo, linked to this one. With no redos, they caught up and saved the same bytes.
- Restarts with a lost first packet, retries in the largest packets, and the gaps listed below.

### Bugs, worst first
**1. Catching up takes minutes when both people have painted with translucent brushes.**
- Input: on 640 x 480, each side has 50,000 strokes of its own, made in turn by the clock. Each has radius 30, alpha 128 and 60 points, starts at a random place, and moves up to 5 pixels each way at a step. They open new links with 340-byte packets, and nothing is lost (`Pair.new(ship, home, setup).settle()`).
- Right: seconds. The link's ticket says "Catching up on 100,000 marks should take seconds of computing", and README.md says 0.5 to 1.2 s. Giving each side the other's marks by `receive_all` takes 1 s.
- Seen: 507 s, with the right picture. It's 22 s with 10,000 each, and 85 s with 20,000. On 1920 x 1080, 50,000 each take 85 s. The voyage's mixed marks take 1.2 s. README.md warns of a late mark beneath translucent ones, but its cure is a batch, which a link's host can't ask for.

**2. Each retry can send a picture again to a side that's known to have it.**
- Input: packets of up to 65,535 bytes, and new links. The ship places a 120 x 120 sticker (`noisy_sticker(1, 120)`), and home one of 512 x 512 (`noisy_sticker(2, 512, 500)`). At each contact, both try again, each makes one packet, and both packets arrive.
- Right: the ship's 57,600-byte picture goes once, or twice if home's answer is still on its way. NOTES.md says that a picture isn't sent to a side that has it, except "where the sender can't know", and the ticket's link charges for each byte.
- Seen: home has the sticker after the 8th contact, and the ship hears from home in every one. The ship sends the whole picture 17 more times, for 1,038,282 bytes in all. The waste is one packet for each retry, so it matters most with large packets.

**3. A side still says that it's in step after hearing that a restarted device holds something else.**
- Input: with 340-byte packets, home places a 128 x 128 sticker, and both get in step. Home restarts from a complete save, and its new link's first packet is lost. Home then draws five strokes (`dash`). After each, every packet from either side arrives.
- Right: the ship's `is_in_step` is false from the first of those packets. NOTES.md says that being in step "ends when that side is heard to hold something else, as after a restart".
- Seen: it's true after all five, with 1 message against home's 6, and the ship sends nothing. In a like run where home restarted empty, it was also true after home's first retry had arrived. The sides did catch up once the ship answered a retry.

### Known gaps, for the owner to decide
README.md or NOTES.md names each of these. I tried them, and they could hurt a user.
- **Drawing after a restart from an old save can lose a mark, with no warning.** The ship draws with its clock 8 hours fast. Home gets that mark, draws A and sends it. It restarts from a save without A, and two hours later draws B before catching up. Both get one stamp, and A vanishes on both sides. If A had been undone, B vanishes. Saving before sending doesn't help a device that's restored from a backup.
- **An undo after such a restart can be reversed.** Home draws, saves, undoes and redoes a mark. It restarts from that save, and undoes the mark. Catching up brings it back.
- **A link that's given a reloaded drawing can stay wrongly in step.** The ship loaded a save in which its only mark was undone, and kept its link. Nothing panicked, and after a retry both sides said "in step" with different histories.
- **One redo shuts out a device on the release before redo.** It never gets that mark or gets in step again, refuses some sound packets, and can't read the other's save.
- **A damaged save can load as another drawing.** Of 1,016 single flipped bits in one save, 356 decoded as other messages. Every cut was refused.
- **Anyone who can send a message can undo or redo anyone's mark.** A forged redo even brought back a different mark under that stamp.
- **Two devices with one author number can redo each other's undos,** and of two marks with one stamp, a redo brings back the one that this device took off. Both are open questions in NOTES.md.
- **Catching up on many large stickers takes much memory.** One 512 x 512 picture, placed 1,000 times, is 1.3 MB of packets, and the run peaked at 1.2 GB.
