// Numbers a link's packets, and works out what the numbers of one that arrives say about it.
//
// With no clock and no random numbers, a link can't name its sessions. So one that learns that an
// earlier link of its device had got to a higher number skips past that, and its packets then count
// as the newest. No mix-up of the numbers can add a wrong message.

import ./headers { Header, PacketNumber }

pub type Numbering {
  // Every number of this link's own is above `start`, and the latest is `sent`.
  start: PacketNumber,
  pub readonly sent: PacketNumber,
  // The highest of the other side's numbers that has arrived.
  pub readonly heard: PacketNumber = 0,
  // The highest of our numbers that the other side has said it heard.
  acknowledged: PacketNumber = 0,
}

// Along one link, neither of a header's numbers ever falls. So a packet that has the highest number
// yet, but has heard less than an earlier one, is from another link of the other side's. That may
// be an old link or a new one.
pub table Order | is_highest: Bool {
  in_order      | true
  another_link  | true
  behind        | false
}

// Which of this device's links a packet's sender had heard.
pub type Addressee = nobody | earlier_link | this_link

pub data Arrival { order: Order, addressee: Addressee, may_follow_restart: Bool }

// A guess at the most packets that a device sends for each message that it gains. One that's too
// low only costs bytes, and a higher one makes the numbers in every header longer.
const packets_per_message = 64

// A device that holds more starts at a higher number. So after a restart, a late request for what
// it has since got usually looks as old as it is.
pub fn Numbering.new(messages_held: Size) -> Numbering {
  start = messages_held * packets_per_message
  Numbering { start, sent: start }
}

pub fn Numbering.next(self) -> PacketNumber { @sent + 1 }

pub fn Numbering.take_next(edit self) -> PacketNumber {
  @sent = @next()
  @sent
}

pub fn Numbering.hear(edit self, header: Header) -> Arrival {
  must_skip = header.heard > @sent
  if must_skip { (@start, @sent) = (header.heard, header.heard) }
  order = @order_of(header)
  @heard = max(@heard, header.number)
  @acknowledged = max(@acknowledged, header.heard)

  is_out_of_turn = order is :another_link or (order is :behind and header.call is :hello)
  Arrival {
    order,
    addressee: @addressee_of(header),
    may_follow_restart: must_skip or is_out_of_turn,
  }
}

fn Numbering.order_of(self, header: Header) -> Order {
  if header.number <= @heard { return :behind }
  if header.heard < @acknowledged { :another_link } else { :in_order }
}

fn Numbering.addressee_of(self, header: Header) -> Addressee {
  if header.heard == 0 { return :nobody }
  if header.heard <= @start { :earlier_link } else { :this_link }
}
