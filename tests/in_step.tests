import ./hosts { Host, Pair, Setup, dash, noisy_sticker }

const setup = Setup { width: 640, height: 480 }

test "the ship isn't in step with a restarted home whose first packet was lost" {
  var pair = Pair.new([], [], setup)
  placed = pair.home.draw(noisy_sticker(1))
  _ = pair.settle()
  (saved, wait) = each((1, 0s), (0, 1h))
  pair.home.restart(pair.home.drawing.history()[..saved])
  _ = pair.home.send()
  for x in 0..5 {
    _ = pair.home.drawing.draw(dash(i16(x)), Moment.from_ms(placed.stamp.time) + wait)
    loop {
      (from_ship, from_home) = (pair.ship.send_all(), pair.home.send_all())
      if from_ship.size + from_home.size == 0 { break }
      pair.home.receive_all(from_ship)
      for packet in from_home {
        _ = pair.ship.receive(packet)
        expect not pair.ship.is_in_step() or pair.ship.has_history_of(pair.home)
      }
    }
  }

  if each(false, true) { pair.ship.link.try_again() } else { pair.home.link.try_again() }
  _ = pair.settle()
  expect pair.ship.drawing.history().size == 6
}

fn Host.has_history_of(self, other: Host) -> Bool { @drawing.history() == other.drawing.history() }
