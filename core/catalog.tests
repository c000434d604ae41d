import ./ledger { Action, Message }
import ./marks { Point }
import /tests/helpers { across, drawn, red, undone }

type Few = u8 where 1 <= it <= 3
type Deed = stroke(Few) | sticker(Few) | undo

fn dot(shade: u8) -> Picture { Picture { width: 1, height: 1, rgba: [shade, 0, 0, 255] } }

fn dot_name(shade: u8) -> Name {
  :picture(parcels.picture_id_of(parcels.picture_bytes(dot(shade))))
}

fn message_of(time: Few, deed: Deed) -> Message {
  match deed {
    :stroke(right) => drawn(time, 1, :stroke(across(0, right), red))
    :sticker(shade) => drawn(time, 1, :sticker(Point { x: 0, y: 0 }, dot(shade)))
    :undo => undone(time, 1)
  }
}

fn drawing_of(messages: [Message]) -> Drawing {
  var made = Drawing.new(1, 8, 1)
  _ = made.receive_all(messages)
  made
}

test "a catalog that follows a drawing agrees with one made from its history" (
  batches: List<(List<(Few, Deed)>, Bool)>,
) {
  var followed = drawing_of([])
  var catalog = Catalog.new(followed)
  for (batch, drops_spares) in batches {
    (history, total, items) = (followed.history(), catalog.total, catalog.items(all_time))
    _ = followed.receive_all(batch.map(((time, deed)) => message_of(time, deed)))
    gained = catalog.update(followed)
    if drops_spares { catalog.drop_spares() }

    fresh = Catalog.new(drawing_of(followed.history()))
    expect catalog.items(all_time) == fresh.items(all_time)
    expect catalog.total == total_of(fresh.items(all_time))
    expect (catalog.total == total) == (followed.history() == history)
    for item in fresh.items(all_time) {
      expect gained.count(name => name == item.name()) == Int(not items.has(item))
    }

    for shade in u8(1)..=3 {
      is_shown = followed.history()
        .any(message => message.action is :draw(:sticker(_, picture)) and picture == dot(shade))
      expect catalog.has(dot_name(shade)) == is_shown
    }
  }
}

test "a picture outlasts its last sticker until the spares are dropped" {
  var followed = drawing_of([message_of(1, :sticker(1))])
  var catalog = Catalog.new(followed)
  _ = followed.receive(undone(1, 1))
  _ = catalog.update(followed)
  expect not catalog.lacks(dot_name(1))
  catalog.drop_spares()
  expect catalog.lacks(dot_name(1)) and catalog.likely_ids.is_empty()
}

test "a picture isn't mistaken for another with its fingerprint" {
  var catalog = Catalog.new(drawing_of([message_of(1, :sticker(1))]))
  catalog.likely_ids[album.fingerprint(dot(2))] = catalog.identify(dot(1))
  expect dot_name(2) == :picture(catalog.identify(dot(2)))
}

test "a catalog can tell a drawing that was loaded again from its own" {
  messages = [message_of(1, :stroke(1)), message_of(2, :stroke(1))]
  var own = drawing_of(messages[..1])
  _ = own.receive(messages[1])
  catalog = Catalog.new(own)
  expect catalog.could_be_of(own) and not catalog.could_be_of(drawing_of(messages[..each(0..=2)]))
}
