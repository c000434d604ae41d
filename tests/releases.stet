// A link of either release, so that a storm can treat both alike.

import doodles { Area, Drawing, Link, PacketSize }
import ./earlier/link as earlier
import ./hosts { Packet, drawing_number }

pub type Release = current | earlier

pub type EitherLink = current(Link) | earlier(earlier.Link)

pub fn Release.open_link(self, drawing: Drawing, max_packet: PacketSize) -> EitherLink {
  match self {
    :current => :current(Link.open(drawing, drawing_number, max_packet))
    :earlier => :earlier(earlier.Link.open(drawing, drawing_number, max_packet))
  }
}

pub fn EitherLink.try_again(edit self) {
  match edit self {
    :current(link) => link.try_again()
    :earlier(link) => link.try_again()
  }
}

pub fn EitherLink.next_packet(edit self, drawing: Drawing) -> Packet? {
  match edit self {
    :current(link) => link.next_packet(drawing)
    :earlier(link) => link.next_packet(drawing)
  }
}

pub fn EitherLink.receive(edit self, edit drawing: Drawing, packet: [u8]) -> List<Area> {
  match edit self {
    :current(link) => link.receive(edit drawing, packet)
    :earlier(link) => link.receive(edit drawing, packet)
  }
}

pub fn EitherLink.is_in_step(edit self, drawing: Drawing) -> Bool {
  match edit self {
    :current(link) => link.is_in_step(drawing)
    :earlier(link) => link.is_in_step(drawing)
  }
}
