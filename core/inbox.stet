// Turns the parcels that arrive into whole messages. It keeps fragments until they make a parcel,
// and stickers until their picture comes.

import sorted { SortedMap }
import ./catalog { Catalog }
import ./frames { Fragment, Stretch }
import ./ledger { Message }
import ./parcels { Name, Parcel, PictureId, Placing }

pub type Inbox {
  partials: Map<Name, Partial> = Map(),
  waiting: Map<PictureId, Set<Placing>> = Map(),
}

// Room for the parcel is only made once all of it has come, since `size` is the other side's word.
// `gaps` are the stretches that are missing, by their ends.
data Partial { size: Size, fragments: List<Fragment> = [], gaps: SortedMap<Size, Stretch> }

// What one packet has completed.
pub data Delivery {
  names: List<Name> = [],
  messages: List<Message> = [],
  missing_pictures: List<PictureId> = [],
}

pub fn Inbox.new() -> Inbox { Inbox {} }

pub fn Inbox.add_whole(edit self, bytes: [u8], edit held: Catalog, edit delivery: Delivery) {
  // Only a forger's parcel can fail to read.
  parcel = parcels.decode(bytes) else return
  @deliver(parcel.name(bytes), parcel, edit held, edit delivery)
}

pub fn Inbox.add_fragment(
  edit self,
  fragment: Fragment,
  edit held: Catalog,
  edit delivery: Delivery,
) {
  name = fragment.name
  if not held.lacks(name) {
    delivery.names.push(name)
    return
  }

  if @partials.get(name)?.size != fragment.size { @partials[name] = Partial.new(fragment) }
  bytes = @partials[name].add(fragment) else return
  @partials.swap_remove(name)
  if parcels.decode(bytes) is some(parcel) and parcel.name(bytes) == name {
    @deliver(name, parcel, edit held, edit delivery)
  }
}

fn Inbox.deliver(
  edit self,
  name: Name,
  parcel: Parcel,
  edit held: Catalog,
  edit delivery: Delivery,
) {
  delivery.names.push(name)
  if not held.lacks(name) { return }
  match parcel {
    :message(message) => delivery.messages.push(message)
    :sticker(placing, id) => if held.picture(id) is some(picture) {
      delivery.messages.push(placing.message(picture.value))
    } else {
      @waiting.get_or_insert(id, Set()).add(placing)
      delivery.missing_pictures.push(id)
    }
    :picture(picture) => {
      :picture(id) = name else panic("a picture has a picture's name")
      for placing in @waiting.swap_remove(id) else Set<Placing>() {
        delivery.messages.push(placing.message(picture))
      }

      held.keep_spare(id, picture)
    }
  }
}

// Call this when the sides are in step. That may be by a late packet, so it keeps all that has come
// of any parcel that could still be of use.
pub fn Inbox.tidy(edit self, held: Catalog) {
  claim every name: Name {
    if held.lacks(name) { identical(@partials.get(name), (old @partials).get(name)) }
  }

  @partials.retain((name, _) => held.lacks(name))
  @waiting.retain((id, _) => @partials.has(:picture(id)))
}

// Returns what's missing of a parcel, or none if nothing of it has come.
pub fn Inbox.gaps(self, name: Name) -> List<Stretch>? { @partials.get(name)?.gaps.values() }

fn Partial.new(first: Fragment) -> Partial {
  var partial = Partial { size: first.size, gaps: SortedMap.new() }
  partial.leave_gap(0, first.size)
  partial
}

// Returns the parcel's bytes, if that was the last of them.
fn Partial.add(edit self, fragment: Fragment) -> List<u8>? {
  (from, to) = (fragment.offset, fragment.offset + fragment.bytes.size)
  var is_of_use = false
  while @gap_after(from) is some(gap) and gap.from < to {
    _ = @gaps.remove(gap.to)
    @leave_gap(gap.from, from)
    @leave_gap(to, gap.to)
    is_of_use = true
  }

  if is_of_use { @fragments.push(fragment) }
  if not @gaps.is_empty() { return none }
  var bytes = List.filled(@size, u8(0))
  for part in @fragments {
    bytes[part.offset..part.offset + part.bytes.size].copy_from(part.bytes)
  }

  bytes
}

fn Partial.gap_after(self, at: Size) -> Stretch? {
  var later = @gaps.iter().greater_than(at)
  later.next()?.value
}

fn Partial.leave_gap(edit self, from: Size, to: Size) {
  if from < to { _ = @gaps.put(to, Stretch { from, to }) }
}
