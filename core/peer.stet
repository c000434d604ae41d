// The other side's word on what it holds, and how far that can be trusted.
//
// A packet that's out of order could be either late or from a restart. After one, nothing shows
// which of the other side's words is its latest, until it answers a packet that we've sent since.

import ./headers { Header, PacketNumber }
import ./numbering { Arrival }

pub type Peer = unheard | trusted(Header) | in_doubt(Doubt)

pub type Doubt {
  // It takes an answer to a packet of ours after this one to end the doubt.
  since: PacketNumber,
  // The word to go by until then, if any is likely to be the latest.
  best_guess: Header?,
  // Whether the words that may be the latest show different totals. If they don't, it doesn't
  // matter which is.
  words_differ: Bool,
}

// The header to go by.
pub fn Peer.word(self) -> Header? {
  match self {
    :unheard => none
    :trusted(header) => header
    :in_doubt(doubt) => doubt.best_guess
  }
}

pub fn Peer.words_differ(self) -> Bool { self is :in_doubt(doubt) and doubt.words_differ }
pub fn Peer.seems_to_hold(self, total: u64) -> Bool { @word()?.status.total == total }
pub fn Peer.surely_holds(self, total: u64) -> Bool { @seems_to_hold(total) and not @words_differ() }

// Whether there's a doubt that matters, and we've sent nothing whose answer would end it.
pub fn Peer.needs_asking(self, sent: PacketNumber) -> Bool {
  self is :in_doubt(doubt) and doubt.words_differ and doubt.since == sent
}

// `sent` is the number of our latest packet.
pub fn Peer.hear(edit self, header: Header, arrival: Arrival, sent: PacketNumber) {
  claim never panics

  standing = @doubt_left_by(header, arrival)
  is_latest = arrival.order is :in_order and standing is none
  is_at_odds = not (is_latest or @seems_to_hold(header.status.total))
  best_guess = @word_after(header, arrival)
  if is_at_odds or arrival.addressee is not :this_link {
    words_differ = is_at_odds or standing?.words_differ == true
    self = :in_doubt(Doubt { since: sent, best_guess, words_differ })
  } else if standing is some(doubt) {
    self = :in_doubt(Doubt { ..doubt, best_guess })
  } else {
    self = :trusted(best_guess else panic("a packet that raises no doubt leaves a word"))
  }
}

// Returns the present doubt, unless this is the answer that ends it.
fn Peer.doubt_left_by(self, header: Header, arrival: Arrival) -> Doubt? {
  :in_doubt(doubt) = self else return none
  if arrival.addressee is :this_link and header.heard > doubt.since { none } else { doubt }
}

fn Peer.word_after(self, header: Header, arrival: Arrival) -> Header? {
  if arrival.order.is_highest {
    return if arrival.addressee is :earlier_link { none } else { header }
  }

  // Either this hello is late, or the other side has restarted. Its next packet will tell.
  if header.call is :hello and not @seems_to_hold(header.status.total) { none } else { @word() }
}
