// Says when a comparison has waited long enough for a lull. With no clock, it counts the round
// trips that news makes.

import ./headers { PacketNumber }

pub type Patience {
  // The round trips since a message may have gone astray, or none if there's no sign of that.
  trips: Int? = none,
  // Our number when the present trip began.
  trip_start: PacketNumber? = none,
}

const max_trips = 4

pub fn Patience.new() -> Patience { Patience {} }

// A count that's under way carries on.
pub fn Patience.start_counting(edit self) { @trips = @trips else 0 }
pub fn Patience.stop_counting(edit self) { @trips = none }
pub fn Patience.has_run_out(self) -> Bool { (@trips else 0) >= max_trips }

pub fn Patience.begin_trip(edit self, sent: PacketNumber) { @trip_start = @trip_start else sent }

// A trip is over once the other side has heard a packet that was sent after it began.
pub fn Patience.note_heard(edit self, heard: PacketNumber) {
  if not (@trip_start is some(start) and heard > start) { return }
  @trip_start = none
  @trips = @trips.map(trips => trips + 1)
}
