// The marks that this device has itself taken off the picture since it started, for redo.

import ./album { Album }
import ./ledger { Entry }
import ./marks { Mark }
import ./stamps { Stamp }

// It has its own album, since the ledger's forgets a picture when the last sticker is undone. A
// sticker that's moved, by undoing it and placing it again, would otherwise leave a copy each time.
pub type Shelf { entries: Map<Stamp, Entry> = Map(), album: Album = Album.new() }

pub fn Shelf.new() -> Shelf { Shelf {} }

pub spec fn Shelf.mark_of(self, stamp: Stamp) -> Mark? {
  if @entries.get(stamp)?.action() is some(:draw(mark) | :redo(_, mark)) { mark } else { none }
}

pub fn Shelf.put(edit self, stamp: Stamp, take entry: Entry) {
  claim @entries.get(stamp)?.action() == (old entry).action()
  claim every other: Stamp {
    other == stamp or @mark_of(other) == (old self).mark_of(other)
  }

  if entry.content is :sticker(corner, picture) {
    entry.content = :sticker(corner, @album.share(picture.value))
  }

  @entries[stamp] = entry
}

pub fn Shelf.get(self, stamp: Stamp) -> Mark? {
  claim result == @mark_of(stamp)

  action = try @entries.get(stamp)?.unpack()
  action.mark()
}
