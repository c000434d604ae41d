// Keeps a drawing in step with one other device's, by packets that may be lost, repeated or late.

import ./areas { Area }
import ./catalog { Catalog }
import ./contact { Activity, Contact, Status }
import ./drawing { Drawing }
import ./envelope { Label, PacketRefusal }
import ./frames { Body, Frame }
import ./ledger { Message }
import ./parcels { Name }

pub type PacketSize = Int where 200 <= it <= envelope.max_packet

// One device's end of a link. Every call takes the drawing that it was opened on.
pub type Link {
  pub readonly max_packet: PacketSize,
  label: Label,
  catalog: Catalog,
  contact: Contact,
  // What the drawing has gained since the last packet, other than from this link.
  news: List<Name> = [],
}

// Both sides give the same `number`, which no other drawing of theirs should have.
pub fn Link.open(drawing: Drawing, number: Int, max_packet: PacketSize) -> Link {
  Link {
    max_packet,
    label: envelope.label_of(number, drawing.width(), drawing.height(), drawing.paper()),
    catalog: Catalog.new(drawing),
    contact: Contact.new(drawing.ledger.entries.size),
  }
}

// Whether the other side has shown that it held exactly the messages that the drawing holds now.
pub fn Link.is_in_step(edit self, drawing: Drawing) -> Bool {
  @notice_changes(drawing)
  @contact.agrees_with(@catalog.total)
}

// Call this after a silence, or when the connection returns. One side's call is enough.
pub fn Link.try_again(edit self) { @contact.try_again() }

// Returns none if there's nothing to send. Save this device's own marks first.
pub fn Link.next_packet(edit self, drawing: Drawing) -> List<u8>? {
  @notice_changes(drawing)
  var body = Body.new(@max_packet - envelope.overhead - @label.size - @contact.header_size())
  @add_news(edit body, drawing)
  envelope.seal(@label, try @contact.speak(@status(), body.bytes, body.capacity))
}

// Paints the marks that a packet completes, and returns the areas that need showing again.
pub fn Link.receive(edit self, edit drawing: Drawing, packet: [u8]) -> List<Area>
    fails PacketRefusal {
  contents = envelope.open(@label, packet)
  (header, body) = contact.decode(contents) else fail :damaged
  said = frames.decode(body) else fail :damaged

  @notice_changes(drawing)
  areas = drawing.receive_all(@unpack(said))
  _ = @catalog.update(drawing)
  _ = @contact.hear(header)
  @rest_if_in_step()
  areas
}

fn Link.status(self) -> Status { Status { total: @catalog.total, activity: :idle } }

fn Link.notice_changes(edit self, drawing: Drawing) {
  for name in @catalog.update(drawing) {
    if name is :message(_, _) and @contact.heard > 0 { @news.push(name) }
  }

  @rest_if_in_step()
}

fn Link.rest_if_in_step(edit self) {
  if not @contact.agrees_with(@catalog.total) { return }
  @news.clear()
  @catalog.drop_spares()
  @contact.forget_last_body()
}

fn Link.add_news(edit self, edit body: Body, drawing: Drawing) {
  for name in @news.take() {
    if @catalog.has(name) { _ = body.add(:whole(@catalog.bytes(name, drawing))) }
  }
}

fn Link.unpack(self, said: [Frame]) -> List<Message> {
  var arrived = List<Message>()
  for frame in said {
    if frame is :whole(bytes) and parcels.decode(bytes) is some(:message(message)) {
      arrived.push(message)
    }
  }

  arrived
}
