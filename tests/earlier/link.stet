// core/link.stet as it was in the earlier release (commit 4f443d4), without its comments and
// claims. Ships may still run that, so don't change what this does. It only works on white paper.

import /core/areas { Area }
import /core/catalog { Catalog, Item, Period }
import ./contact { Activity, Contact, Header, Status }
import /core/drawing { Drawing, white }
import /core/envelope { Label, PacketRefusal }
import /core/frames { Body, Frame, Question }
import /core/inbox { Delivery, Inbox }
import /core/ledger { Message }
import /core/outbox { Outbox }
import /core/parcels { Name }
import /core/questions { Questions }

pub type PacketSize = Int where 200 <= it <= envelope.max_packet

const parts_per_period = 16
const few_messages = 8

const max_news = 64

pub type Link {
  pub readonly max_packet: PacketSize,
  label: Label,
  catalog: Catalog,
  contact: Contact,
  news: List<Name> = [],
  questions: Questions = Questions.new(),
  outbox: Outbox = Outbox.new(),
  inbox: Inbox = Inbox.new(),
}

pub fn Link.open(drawing: Drawing, number: Int, max_packet: PacketSize) -> Link {
  Link {
    max_packet,
    label: envelope.label_of(number, drawing.width(), drawing.height(), white),
    catalog: Catalog.new(drawing),
    contact: Contact.new(drawing.history().size),
  }
}

pub fn Link.is_in_step(edit self, drawing: Drawing) -> Bool {
  @notice_changes(drawing)
  @contact.agrees_with(@catalog.total)
}

pub fn Link.try_again(edit self) { @contact.try_again() }

pub fn Link.next_packet(edit self, drawing: Drawing) -> List<u8>? {
  @notice_changes(drawing)
  var body = Body.new(@max_packet - envelope.overhead - @label.size - @contact.header_size())
  if not (@contact.is_sample_due() and @news.is_empty()) { @compose(edit body, drawing) }
  envelope.seal(@label, try @contact.speak(@status(), body.bytes, body.capacity))
}

pub fn Link.receive(edit self, edit drawing: Drawing, packet: [u8]) -> List<Area>
    fails PacketRefusal {
  contents = envelope.open(@label, packet)
  (header, body) = contact.decode(contents) else fail :damaged
  said = frames.decode(body) else fail :damaged

  @notice_changes(drawing)
  arrived = @unpack(said)
  areas = drawing.receive_all(arrived)

  _ = @catalog.update(drawing)
  @respond(header, said)
  @rest_if_in_step()
  areas
}

fn Link.status(self) -> Status { Status { total: @catalog.total, activity: @activity() } }

fn Link.activity(self) -> Activity {
  if not (@questions.are_all_sent() and @outbox.is_empty()) { return :sending }
  if @questions.are_all_closed() { :idle } else { :waiting }
}

fn Link.notice_changes(edit self, drawing: Drawing) {
  was_in_step = @contact.agrees_with(@catalog.total)
  gained = @catalog.update(drawing)
  if gained.is_empty() { return }
  @contact.note_news()
  for name in gained {
    is_picture = name is :picture(_)
    if @questions.close(:want(name)) and is_picture { @questions.reply(:cancel(name)) }

    if @contact.heard == 0 or (is_picture and not was_in_step) { continue }
    if @news.size < max_news { @news.push(name) } else { @contact.try_again() }
  }

  @rest_if_in_step()
}

fn Link.rest_if_in_step(edit self) {
  if not @contact.agrees_with(@catalog.total) { return }

  if @activity() is :sending { @contact.try_again() }
  (@news, @questions, @outbox, @inbox) = ([], Questions.new(), Outbox.new(), Inbox.new())
  @catalog.drop_spares()
  @contact.rest()
}

fn Link.compose(edit self, edit body: Body, drawing: Drawing) {
  @questions.ask_again(@contact.lost_up_to())
  @fill(edit body, drawing)
  is_idle = body.bytes.is_empty() and @activity() is :idle
  if @contact.begin_comparison(@catalog.total, is_idle) is some(their_total) {
    @compare(catalog.all_time, their_total)
    @fill(edit body, drawing)
  }
}

fn Link.fill(edit self, edit body: Body, drawing: Drawing) {
  for name in @news.take() {
    if not @catalog.has(name) or body.add(:whole(@catalog.bytes(name, drawing))) { continue }
    if name is :message(_, _, _) { @questions.ask(:offer(name)) }
  }

  number = @contact.sent + 1
  if number % 2 == 0 { @outbox.fill(edit body, @catalog, drawing) }
  @questions.fill(edit body, number, question => words_for(question, @catalog, @inbox))
  @outbox.fill(edit body, @catalog, drawing)
}

fn words_for(question: Question, held: Catalog, arriving: Inbox) -> List<Frame> {
  match question {
    :compare(period) => [:compare(period, catalog.total_of(held.items(period)))]
    :list(period) => [:list(period)]
    :offer(name) => if held.has(name) { [:offer(name)] } else { [] }
    :want(name) => {
      if not held.lacks(name) { return [] }
      gaps = arriving.gaps(name) else return [:want(name, none)]
      gaps.map(gap => Frame.want(name, gap))
    }
  }
}

fn Link.unpack(edit self, said: [Frame]) -> List<Message> {
  var delivery = Delivery {}
  for frame in said {
    if frame is :whole(bytes) { @inbox.add_whole(bytes, edit @catalog, edit delivery) }
    if frame is :fragment(part) { @inbox.add_fragment(part, edit @catalog, edit delivery) }
  }

  for id in delivery.missing_pictures { @questions.ask(:want(:picture(id))) }
  for name in delivery.names { @questions.close(:want(name)) }
  delivery.messages
}

fn Link.respond(edit self, header: Header, said: [Frame]) {
  is_new = @contact.hear(header)
  for frame in said {
    if frame is :settled(question) { @questions.close(question) }
    if frame is :want(name, _) { @questions.close(:offer(name)) }
    if is_new { @answer(frame) }
  }

  if @contact.peer?.status.activity == :idle { @outbox = Outbox.new() }
}

fn Link.answer(edit self, frame: Frame) {
  match frame {
    :compare(period, their_total) => {
      @compare(period, their_total)
      @questions.reply(:settled(:compare(period)))
    }
    :list(period) => {
      @offer(@catalog.items(period))
      @questions.reply(:settled(:list(period)))
    }
    :offer(name) => if not (@catalog.lacks(name) and @questions.ask(:want(name))) {
      @questions.reply(:settled(:offer(name)))
    }
    :want(name, stretch) => @outbox.order(name, stretch)
    :cancel(name) => @outbox.cancel(name)
    :settled(_) | :whole(_) | :fragment(_) => {}
  }
}

fn Link.compare(edit self, period: Period, their_total: u64) {
  items = @catalog.items(period)
  if catalog.total_of(items) == their_total { return }
  if their_total == 0 or items.size <= few_messages {
    @offer(items)
    if their_total != 0 { @questions.ask(:list(period)) }
  } else {
    for part in period.cut(items, parts_per_period) { @questions.ask(:compare(part)) }
  }
}

fn Link.offer(edit self, items: [Item]) {
  for item in items { @questions.ask(:offer(item.name())) }
}
