// Keeps a drawing in step with one other device's, by packets that may be lost, repeated or late.
//
// Every packet has its sender's total, which is the sum of its messages' hashes. If the totals
// differ, the sides compare shorter and shorter periods, until they can offer each other single
// messages. The side that lacks a message or a picture then asks for it. It alone knows what has
// arrived, so after a loss it asks for just what's left.
//
// Each packet also acknowledges the highest number that its sender has heard. That shows which
// questions went unanswered, what a try needn't repeat, and whether a packet is a fresh answer.
// contact.stet keeps track of those.

import ./areas { Area }
import ./catalog { Catalog, Item, Period }
import ./contact { Contact }
import ./drawing { Drawing }
import ./envelope { Label, PacketRefusal }
import ./frames { Body, Frame, Question }
import ./headers { Activity, Header, Status }
import ./inbox { Delivery, Inbox }
import ./ledger { Message }
import ./outbox { Outbox }
import ./parcels { Name }
import ./questions { Questions }

pub type PacketSize = Int where 200 <= it <= envelope.max_packet

// A period that differs is cut into this many, unless it has few enough messages to offer them all.
const parts_per_period = 16
const few_messages = 8

// Any more news than this is left to a comparison, which is cheaper if the other side has it too.
const max_news = 64

// One device's end of a link. Every call takes the drawing that it was opened on.
pub type Link {
  pub readonly max_packet: PacketSize,
  label: Label,
  catalog: Catalog,
  contact: Contact,
  // What the drawing has gained since the last packet, other than from this link.
  news: List<Name> = [],
  questions: Questions = Questions.new(),
  outbox: Outbox = Outbox.new(),
  inbox: Inbox = Inbox.new(),
}
  claim every pub method { @max_packet == old @max_packet and @label == old @label }

// Both sides give the same `number`, which no other drawing of theirs should have.
pub fn Link.open(drawing: Drawing, number: Int, max_packet: PacketSize) -> Link {
  claim result.max_packet == max_packet

  Link {
    max_packet,
    label: envelope.label_of(number, drawing.width(), drawing.height(), drawing.paper()),
    catalog: Catalog.new(drawing),
    contact: Contact.new(drawing.ledger.entries.size),
  }
}

// Whether the other side's latest word shows exactly the messages that the drawing holds now.
pub fn Link.is_in_step(edit self, drawing: Drawing) -> Bool {
  @notice_changes(drawing)
  @contact.is_in_step(@catalog.total)
}

// Call this after a silence, or when the connection returns. One side's call is enough.
pub fn Link.try_again(edit self) { @contact.try_again() }

// Returns none if there's nothing to send. Save this device's own marks first.
pub fn Link.next_packet(edit self, drawing: Drawing) -> List<u8>? {
  claim if result is some(packet) { packet.size <= @max_packet and envelope.is_sound(packet) }

  @notice_changes(drawing)
  var body = Body.new(@max_packet - envelope.overhead - @label.size - @contact.header_size())
  if not (@contact.is_sample_due() and @news.is_empty()) { @compose(edit body, drawing) }
  envelope.seal(@label, try @contact.speak(@status(), body.bytes, body.capacity))
}

// Paints the marks that a packet completes, and returns the areas that need showing again.
pub fn Link.receive(edit self, edit drawing: Drawing, packet: [u8]) -> List<Area>
    fails PacketRefusal {
  claim if not envelope.is_sound(packet) { fails :damaged }
  claim if fails {
    identical(self, old self) and identical(drawing, old drawing)
  }

  claim if succeeds { drawing.reports(result, old drawing) }

  // No packet takes a message away, except by one that overrules it.
  claim every message: Message {
    if (old drawing).ledger.ignores(message) { drawing.ledger.ignores(message) }
  }

  contents = envelope.open(@label, packet)
  (header, body) = headers.decode(contents) else fail :damaged
  said = frames.decode(body) else fail :damaged

  @notice_changes(drawing)
  arrived = @unpack(said)
  areas = drawing.receive_all(arrived)
  prove every message: Message {
    if (old drawing).ledger.ignores(message) { drawing.ledger.ignores(message) }
  } by {
    ledger.stays_ignored((old drawing).ledger, arrived, drawing.ledger, message)
  }

  _ = @catalog.update(drawing)
  @respond(header, said)
  @rest_if_in_step()
  areas
}

fn Link.status(self) -> Status { Status { total: @catalog.total, activity: @activity() } }

fn Link.activity(self) -> Activity {
  if not (@questions.are_all_sent() and @outbox.is_empty()) { return :sending }
  if @questions.are_all_closed() { :idle } else { :waiting }
}

fn Link.notice_changes(edit self, drawing: Drawing) {
  was_in_step = @contact.is_in_step(@catalog.total)
  gained = @catalog.update(drawing)
  if gained.is_empty() { return }
  @contact.note_news()
  for name in gained {
    is_picture = name is :picture(_)
    if @questions.close(:want(name)) and is_picture { @questions.reply(:cancel(name)) }

    // Only a side that was in step is known to lack a picture that's new here.
    if @contact.numbers.heard == 0 or (is_picture and not was_in_step) { continue }
    if @news.size < max_news { @news.push(name) } else { @contact.try_again() }
  }

  @rest_if_in_step()
}

fn Link.rest_if_in_step(edit self) {
  if not @contact.is_in_step(@catalog.total) { return }

  // The other side may have moved on, and would then still be waiting for what's dropped here.
  if @activity() is :sending { @contact.try_again() }
  (@news, @questions, @outbox) = ([], Questions.new(), Outbox.new())
  @inbox.tidy(@catalog)
  @catalog.drop_spares()
  @contact.rest()
}

fn Link.compose(edit self, edit body: Body, drawing: Drawing) {
  @questions.ask_again(@contact.lost_up_to())
  @fill(edit body, drawing)
  is_idle = body.bytes.is_empty() and @activity() is :idle
  if @contact.begin_comparison(@catalog.total, is_idle) is some(their_total) {
    @compare(catalog.all_time, their_total)
    @fill(edit body, drawing)
  }
}

fn Link.fill(edit self, edit body: Body, drawing: Drawing) {
  for name in @news.take() {
    if not @catalog.has(name) or body.add(:whole(@catalog.bytes(name, drawing))) { continue }
    if name is :message(_, _, _) { @questions.ask(:offer(name)) }
  }

  // Parcels and questions take turns to go first, so that neither waits for all of the other.
  number = @contact.numbers.next()
  if number % 2 == 0 { @outbox.fill(edit body, @catalog, drawing) }
  @questions.fill(edit body, number, question => words_for(question, @catalog, @inbox))
  @outbox.fill(edit body, @catalog, drawing)
}

fn words_for(question: Question, held: Catalog, arriving: Inbox) -> List<Frame> {
  match question {
    :compare(period) => [:compare(period, catalog.total_of(held.items(period)))]
    :list(period) => [:list(period)]
    :offer(name) => if held.has(name) { [:offer(name)] } else { [] }
    :want(name) => {
      if not held.lacks(name) { return [] }
      gaps = arriving.gaps(name) else return [:want(name, none)]
      gaps.map(gap => Frame.want(name, gap))
    }
  }
}

// A parcel is good however late it is, since the other side did have it.
fn Link.unpack(edit self, said: [Frame]) -> List<Message> {
  var delivery = Delivery {}
  for frame in said {
    if frame is :whole(bytes) { @inbox.add_whole(bytes, edit @catalog, edit delivery) }
    if frame is :fragment(part) { @inbox.add_fragment(part, edit @catalog, edit delivery) }
  }

  for id in delivery.missing_pictures { @questions.ask(:want(:picture(id))) }
  for name in delivery.names { @questions.close(:want(name)) }
  delivery.messages
}

fn Link.respond(edit self, header: Header, said: [Frame]) {
  is_new = @contact.hear(header)
  for frame in said {
    if frame is :settled(question) { @questions.close(question) }
    if frame is :want(name, _) { @questions.close(:offer(name)) }
    if is_new { @answer(frame) }
  }

  // It has restarted, or has got what it asked for some other way.
  if @contact.peer.word()?.status.activity == :idle { @outbox = Outbox.new() }
}

fn Link.answer(edit self, frame: Frame) {
  match frame {
    :compare(period, their_total) => {
      @compare(period, their_total)
      @questions.reply(:settled(:compare(period)))
    }
    :list(period) => {
      @offer(@catalog.items(period))
      @questions.reply(:settled(:list(period)))
    }
    :offer(name) => if not (@catalog.lacks(name) and @questions.ask(:want(name))) {
      @questions.reply(:settled(:offer(name)))
    }
    :want(name, stretch) => @outbox.order(name, stretch)
    :cancel(name) => @outbox.cancel(name)
    :settled(_) | :whole(_) | :fragment(_) => {}
  }
}

fn Link.compare(edit self, period: Period, their_total: u64) {
  items = @catalog.items(period)
  if catalog.total_of(items) == their_total { return }
  if their_total == 0 or items.size <= few_messages {
    @offer(items)
    if their_total != 0 { @questions.ask(:list(period)) }
  } else {
    for part in period.cut(items, parts_per_period) { @questions.ask(:compare(part)) }
  }
}

fn Link.offer(edit self, items: [Item]) {
  for item in items { @questions.ask(:offer(item.name())) }
}
