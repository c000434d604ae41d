// The rules of NOTES.md that take several calls, and the lemmas behind a drawing's claims. This
// file is only here for its proofs.

part of drawing

spec fn Drawing.looks_like(self, other: Drawing) -> Bool {
  every y in 0..@height() {
    every x in 0..@width() { @pixel(x, y) == other.pixel(x, y) }
  }
}

spec fn Drawing.has_ledger_of(self, other: Drawing) -> Bool {
  @has_canvas_of(other)
    and every stamp: Stamp { @ledger.action_at(stamp) == other.ledger.action_at(stamp) }
}

// Two devices that agree still do after getting the same messages, in any order, with any repeats,
// and whether they come singly or in batches.
fn any_order_gives_one_picture(
  edit ship: Drawing,
  singles: [Message],
  edit home: Drawing,
  batches: [List<Message>],
) {
  proved require ship.has_ledger_of(home)
  proved require every message: Message {
    singles.has(message) == batches.flat_map(batch => batch).has(message)
  }

  claim ship.has_ledger_of(home) and ship.looks_like(home)

  for done, message in singles {
    invariant ship.has_canvas_of(old ship)
      and ship.ledger.has_taken(singles[..done], old ship.ledger)

    spec before = ship.ledger
    _ = ship.receive(message)
    proof ledger.batches_join(old ship.ledger, singles[..done], before, [message], ship.ledger)
  }

  for done, batch in batches {
    invariant home.has_canvas_of(old home)
      and home.ledger.has_taken(batches[..done].flat_map(each => each), old home.ledger)

    _ = home.receive_all(batch)
  }

  proof ledger.order_is_ignored(
    old ship.ledger,
    singles,
    ship.ledger,
    batches.flat_map(batch => batch),
    home.ledger,
  )
  proof same_marks_look_alike(ship, home)
}

// A batch that comes again changes nothing and returns no areas, whatever came in between.
fn a_repeat_changes_nothing(
  edit drawing: Drawing,
  batch: [Message],
  others: [Message],
) -> ProofOnly<Bool> {
  claim result

  _ = drawing.receive_all(batch)
  spec first = drawing.ledger
  _ = drawing.receive_all(others)
  spec before = drawing
  prove every message in batch { before.ledger.ignores(message) } by {
    ledger.stays_ignored(first, others, before.ledger, message)
  }

  found = drawing.receive_all(batch)
  proof_only(found.is_empty() and identical(drawing, before))
}

// After an undo, the picture is that of a device that never heard of the mark.
fn undone_is_as_if_never_drawn(
  edit mine: Drawing,
  mark: Mark,
  now: Moment,
  others: [Message],
  edit yours: Drawing,
) -> Stamp {
  proved require mine.has_ledger_of(yours)
  claim if succeeds and every message in others { message.stamp != result } {
    mine.looks_like(yours)
  }

  claim never fails UndoRefusal

  stamp = mine.draw(mark, now).message.stamp
  if others.any(message => message.stamp == stamp) { return stamp }
  _ = mine.receive_all(others)
  spec received = mine.ledger
  _ = yours.receive_all(others)
  _ = mine.undo(stamp)
  prove every other: Stamp {
    other == stamp or mine.ledger.action_at(other) == yours.ledger.action_at(other)
  } by {
    if received.action_at(other) is some(a) and yours.ledger.action_at(other) is some(b) {
      ledger.actions_are_comparable(a, b)
    }
  }

  proof same_marks_look_alike(mine, yours)
  stamp
}

// An undo lasts until a message comes that says that its mark has since been redone.
fn undo_before(edit ledger: Ledger, undo: Message, others: [Message]) {
  spec redos = if undo.action is :undo_redo(number) { Int(number) } else { 0 }

  require undo.action is :undo | :undo_redo(_)

  claim ledger.action_at(undo.stamp) == undo.action
    or (ledger.action_at(undo.stamp) is some(:redo(later, _) | :undo_redo(later)) and later > redos)
  claim ledger.action_at(undo.stamp) == undo.action
    or ledger.action_at(undo.stamp) == (old ledger).action_at(undo.stamp)
    or any other in others {
      other.stamp == undo.stamp and ledger.action_at(undo.stamp) == other.action
    }

  _ = ledger.record(undo)
  for other in others { _ = ledger.record(other) }
}

// After a redo, the picture and the undo button are those of a device where the mark was never
// undone, whatever has happened to other marks in between.
fn redone_is_as_if_never_undone(
  edit mine: Drawing,
  stamp: Stamp,
  others: [Message],
  edit yours: Drawing,
) {
  proved require mine.has_ledger_of(yours) and stamp.author == mine.author
  proved require mine.ledger.has_mark(stamp) and mine.ledger.entries[stamp].redos < ledger.max_redos
  proved require every message in others { message.stamp != stamp or mine.ledger.ignores(message) }
  claim succeeds and mine.looks_like(yours)
  claim if yours.author == mine.author { mine.newest_own_mark() == yours.newest_own_mark() }

  _ = mine.undo(stamp)
  _ = mine.receive_all(others)
  spec received = mine.ledger
  _ = yours.receive_all(others)
  _ = mine.redo(stamp)
  prove every other: Stamp { mine.ledger.mark_of(other) == yours.ledger.mark_of(other) } by {
    if received.action_at(other) is some(a) and yours.ledger.action_at(other) is some(b) {
      ledger.actions_are_comparable(a, b)
    }
  }

  proof same_marks_look_alike(mine, yours)
}

// A history that's saved as bytes, and loaded into a new drawing, gives the same picture.
fn loading_gives_the_same_picture(saved: Drawing, edit loaded: Drawing) {
  proved require loaded.has_canvas_of(saved) and loaded.ledger.entries.is_empty()
  claim loaded.has_ledger_of(saved) and loaded.looks_like(saved)

  _ = loaded.receive_all(reader.decode(writer.encode(saved.history())) else return)
  prove loaded.has_ledger_of(saved)
  proof same_marks_look_alike(loaded, saved)
}

proof fn same_marks_look_alike(a: Drawing, b: Drawing) {
  require a.has_canvas_of(b)
    and every rank: stamps.Rank { a.ledger.mark_at(rank) == b.ledger.mark_at(rank) }
  claim a.looks_like(b)

  prove every y in 0..a.height() {
    every x in 0..a.width() { a.pixel(x, y) == b.pixel(x, y) }
  } by {
    scene.same_marks_paint_alike(
      a.square_of(x, y),
      a.canvas.scene,
      b.canvas.scene,
      0,
      stamps.last_rank,
      grid.spot_of(x, y),
    )
  }
}

proof fn newer_work_stays(after: Drawing, stamp: Stamp, before: Drawing) {
  require after.has_canvas_of(before)
  require every newer: Stamp {
    if newer > stamp {
      after.ledger.action_at(newer) == before.ledger.action_at(newer)
    }
  }

  claim after.keeps_work_after(stamp, before)

  prove every newer: Stamp {
    every y in 0..after.height() {
      every x in 0..after.width() {
        if newer > stamp
            and before.ledger.mark_of(newer) is some(mark)
            and after.ink(mark, x, y) is some(ink)
            and pixels.is_opaque(ink) {
          after.pixel(x, y) == before.pixel(x, y)
        }
      }
    }
  } by {
    spec rank = stamps.rank_of(newer)
    scene.same_marks_paint_alike(
      after.square_of(x, y),
      after.canvas.scene,
      before.canvas.scene,
      rank,
      stamps.last_rank,
      grid.spot_of(x, y),
    )
  }
}

proof fn newest_is_on_top(after: Drawing, stamp: Stamp, mark: Mark, before: Drawing) {
  require after.has_canvas_of(before) and after.ledger.action_at(stamp) == :draw(mark)
  require every older, _ in before.ledger.entries { older < stamp }
  require every other: Stamp {
    other == stamp or after.ledger.entries.get(other) == before.ledger.entries.get(other)
  }

  claim after.has_on_top(mark, before)

  spec top = stamps.rank_of(stamp)
  spec (was, now) = (before.canvas.scene, after.canvas.scene)
  prove stamps.stamp_of(top) == stamp and now.get(top) == mark
  prove every rank: stamps.Rank { rank == top or now.get(rank) == was.get(rank) }
  prove every y in 0..after.height() {
    every x in 0..after.width() {
      under = before.painted(x, y)
      after.painted(x, y)
        == if after.ink(mark, x, y) is some(ink) { pixels.over(ink, under) } else { under }
    }
  } by {
    spec (square, spot) = (after.square_of(x, y), grid.spot_of(x, y))
    scene.no_marks_paint_nothing(square, was, top - 1, stamps.last_rank, spot)
    scene.no_marks_paint_nothing(square, now, top, stamps.last_rank, spot)
    scene.same_marks_paint_alike(square, was, now, 0, top - 1, spot)
  }
}

proof fn screen_is_painted(drawing: Drawing, x: Int, y: Int) {
  spec all = drawing.canvas.tiles

  require drawing.has_pixel(x, y)

  claim all.screen.at(x, y) == drawing.painted(x, y) and 0 <= all.index_of(x, y) < all.count()

  tiles.finds_the_pixel(all, x, y)
  tiles.cell_shows_the_scene(all, all.index_of(x, y), drawing.canvas.scene, grid.spot_of(x, y))
}

proof fn tiles_report_pixels(after: Drawing, found: [Area], before: Drawing) {
  require after.has_canvas_of(before) and after.canvas.is_reported(found, before.canvas)
  claim after.reports(found, before)

  prove every y in 0..after.height() {
    every x in 0..after.width() {
      after.pixel(x, y) == before.pixel(x, y) or any area in found { areas.holds(area, x, y) }
    }
  } by {
    tiles.finds_the_pixel(after.canvas.tiles, x, y)
    unfold areas.any_has(found, after.square_of(x, y), grid.spot_of(x, y))
  }
}
