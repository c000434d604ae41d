// A link's index of its drawing: a hash for each message that counts, and the pictures by their
// ids. The link keeps it, so that a drawing with no link doesn't pay for it.

import sorted { SortedMap }
import ./album
import ./drawing { Drawing }
import ./ledger { Entry, Redos }
import ./marks { Picture }
import ./parcels { Name, PictureId }
import ./stamps { Rank, Stamp }

// A run of ranks, with both of its ends.
pub data Period { first: Rank, last: Rank } where first <= last

pub const all_time = Period { first: 0, last: stamps.last_rank }

pub data Item { rank: Rank, redos: Redos, hash: u64 }

pub fn Item.name(self) -> Name { :message(@rank, @redos, @hash) }

data Card { hash: u64, redos: Redos, is_undo: Bool, picture: PictureId? }

data Held { picture: Frozen<Picture>, stickers: Size = 0 }

pub type Catalog {
  // The sum of all the messages' hashes.
  pub readonly total: u64 = 0,
  cards: SortedMap<Rank, Card> = SortedMap.new(),
  pictures: Map<PictureId, Held> = Map(),
  // Pictures that may have no sticker. They're kept for a while, since one that's moved arrives as
  // an undo and then a new sticker.
  spares: Set<PictureId> = Set(),
  // Guesses by album.fingerprint, which is far quicker than working out an id for every sticker.
  likely_ids: Map<u64, PictureId> = Map(),
  entries_seen: Size = 0,
  last_entry: Stamp? = none,
  replacements_seen: Size = 0,
}

pub fn Catalog.new(drawing: Drawing) -> Catalog {
  var catalog = Catalog {}
  _ = catalog.update(drawing)
  catalog
}

// Returns the names of what the drawing has gained, with each new picture before its sticker.
pub fn Catalog.update(edit self, drawing: Drawing) -> List<Name> {
  if not @could_be_of(drawing) {
    panic("a link only works with the drawing that it was opened on")
  }

  entries = drawing.ledger.entries
  var gained = List<Name>()
  for at in @entries_seen..entries.size {
    @file(entries.key_at(at), entries.value_at(at), edit gained)
    @last_entry = entries.key_at(at)
  }

  for stamp in drawing.replaced[@replacements_seen..] { @file(stamp, entries[stamp], edit gained) }
  (@entries_seen, @replacements_seen) = (entries.size, drawing.replaced.size)
  gained
}

fn Catalog.could_be_of(self, drawing: Drawing) -> Bool {
  stamp = @last_entry else return true
  drawing.ledger.entries.position(stamp) == @entries_seen - 1
    and drawing.replaced.size >= @replacements_seen
}

fn Catalog.file(edit self, stamp: Stamp, entry: Entry, edit gained: List<Name>) {
  var picture: PictureId? = none
  if entry.content is :sticker(_, shown) { picture = @count_sticker(shown, edit gained) }
  rank = stamps.rank_of(stamp)
  hash = parcels.hash_of(parcels.message_bytes(stamp, entry, picture))
  @total = @total +% hash
  card = Card { hash, redos: entry.redos, is_undo: entry.content is :undo, picture }
  if @cards.put(rank, card) is some(before) {
    @total = @total -% before.hash
    if before.picture is some(id) {
      @pictures[id].stickers -= 1
      @spares.add(id)
    }

    if before.hash == hash { return }
  }

  gained.push(:message(rank, entry.redos, hash))
}

fn Catalog.count_sticker(
  edit self,
  picture: Frozen<Picture>,
  edit gained: List<Name>,
) -> PictureId {
  id = @identify(picture.value)
  if not @pictures.has(id) { gained.push(:picture(id)) }
  @pictures[id] = Held { picture, stickers: (@pictures.get(id)?.stickers else 0) + 1 }
  id
}

fn Catalog.identify(edit self, picture: Picture) -> PictureId {
  fingerprint = album.fingerprint(picture)
  if @likely_ids.get(fingerprint) is some(guess)
      and @picture(guess) is some(known)
      and known.value == picture {
    return guess
  }

  id = parcels.picture_id_of(parcels.picture_bytes(picture))
  @likely_ids[fingerprint] = id
  id
}

pub fn Catalog.picture(self, id: PictureId) -> Frozen<Picture>? { @pictures.get(id)?.picture }

// Keeps a picture that has arrived, for its stickers.
pub fn Catalog.keep_spare(edit self, id: PictureId, take picture: Picture) {
  if @pictures.has(id) { return }
  @pictures[id] = Held { picture: Frozen.of(picture) }
  @spares.add(id)
}

pub fn Catalog.drop_spares(edit self) {
  for id in replace(edit @spares, Set()) {
    if @pictures[id].stickers == 0 and @pictures.swap_remove(id) is some(held) {
      @likely_ids.swap_remove(album.fingerprint(held.picture.value))
    }
  }
}

// Whether this is a message that counts, or the picture of one.
pub fn Catalog.has(self, name: Name) -> Bool {
  match name {
    :message(rank, _, hash) => @cards.get(rank)?.hash == hash
    :picture(id) => @pictures.get(id) is some(held) and held.stickers > 0
  }
}

// Whether getting this could be of use. Only a message with more redos overrules an undo.
pub fn Catalog.lacks(self, name: Name) -> Bool {
  match name {
    :message(rank, redos, hash) => {
      card = @cards.get(rank) else return true
      if redos == card.redos { not (card.hash == hash or card.is_undo) } else { redos > card.redos }
    }
    :picture(id) => not @pictures.has(id)
  }
}

// Returns a parcel's bytes. The catalog has to be up to date, and to have the name.
pub fn Catalog.bytes(self, name: Name, drawing: Drawing) -> List<u8> {
  match name {
    :message(rank, _, _) => {
      stamp = stamps.stamp_of(rank)
      parcels.message_bytes(stamp, drawing.ledger.entries[stamp], @cards.get(rank)?.picture)
    }
    :picture(id) => parcels.picture_bytes(@pictures[id].picture.value)
  }
}

// Returns a period's messages, oldest first.
pub fn Catalog.items(self, period: Period) -> List<Item> {
  within = @cards.iter().at_least(period.first).at_most(period.last)
  within.map((rank, card) => Item { rank, redos: card.redos, hash: card.hash })
}

pub fn total_of(items: [Item]) -> u64 {
  var total: u64 = 0
  for item in items { total = total +% item.hash }
  total
}

// Cuts a period into at most `count` that cover it, with about as many of its items in each.
pub fn Period.cut(self, items: [Item], count: Size) -> List<Period> {
  require count > 0, not items.is_empty()

  step = items.size.ceil_div(count)
  var parts = List<Period>(), first = @first
  for at in step..items.size by step {
    parts.push(Period { first, last: items[at].rank - 1 })
    first = items[at].rank
  }

  parts + [Period { first, last: @last }]
}
