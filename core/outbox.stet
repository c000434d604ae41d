// The parcels that the other side has asked for. Their bytes are only made when their turn comes,
// so a mark that's undone before then isn't sent.

import ./catalog { Catalog }
import ./drawing { Drawing }
import ./frames { Body, Stretch }
import ./parcels { Name }

pub type Outbox {
  orders: Deque<Order> = Deque(),
  canceled: Set<Name> = Set(),
  // The parcel that was last worked on, since a large one takes many packets.
  current: Name? = none,
  parcel: List<u8> = [],
}

// With no stretch, it's for the whole parcel.
data Order { name: Name, stretch: Stretch? }

pub fn Outbox.new() -> Outbox { Outbox {} }

pub fn Outbox.is_empty(self) -> Bool { @orders.is_empty() }

pub fn Outbox.order(edit self, name: Name, stretch: Stretch?) {
  @canceled.swap_remove(name)
  @orders.push_back(Order { name, stretch })
}

pub fn Outbox.cancel(edit self, name: Name) { @canceled.add(name) }

pub fn Outbox.fill(edit self, edit body: Body, held: Catalog, drawing: Drawing) {
  while @orders.pop_front() is some(order) {
    if @canceled.has(order.name) { continue }
    if @serve(order, edit body, held, drawing) is some(rest) {
      @orders.push_front(rest)
      return
    }
  }
}

// Returns what didn't fit.
fn Outbox.serve(
  edit self,
  order: Order,
  edit body: Body,
  held: Catalog,
  drawing: Drawing,
) -> Order? {
  name = order.name
  if not held.has(name) {
    if not body.add(:settled(:want(name))) { return order }
    @cancel(name)
    return none
  }

  if @current != name { (@current, @parcel) = (name, held.bytes(name, drawing)) }
  stretch = order.stretch else Stretch { from: 0, to: @parcel.size }

  // Only a forger asks for more than there is.
  if stretch.to > @parcel.size { return none }
  end = body.add_stretch(name, @parcel, stretch)
  if end == stretch.to {
    none
  } else {
    Order { name, stretch: Stretch { from: end, to: stretch.to } }
  }
}
