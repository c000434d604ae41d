// Spots the other side's old questions, since answering one again could resend a whole picture. A
// body goes by the number of the packet that first carried it.

import ./headers { Header, PacketNumber }
import ./numbering { Arrival }

// A body's questions are out of date if its number is up to `floor`, or is in `numbers`.
pub type SeenBodies { floor: PacketNumber = 0, numbers: Set<Int> = Set() }

pub fn SeenBodies.new() -> SeenBodies { SeenBodies {} }

// Returns whether the packet's questions should be answered. Any that are dropped will be asked
// again if they still stand.
pub fn SeenBodies.admit(edit self, header: Header, arrival: Arrival) -> Bool {
  body_number = header.number - header.age
  is_new = body_number > @floor and @numbers.add(body_number)
  if ends_earlier_questions(header, arrival) { self = SeenBodies { floor: header.number } }
  is_new and arrival.order is not :another_link and arrival.addressee is not :earlier_link
}

// Whether the sender's questions so far have all been answered, or will be asked again.
fn ends_earlier_questions(header: Header, arrival: Arrival) -> Bool {
  match arrival.order {
    :in_order => header.status.activity is :idle or header.call is not :plain
    :another_link => true
    :behind => false
  }
}
