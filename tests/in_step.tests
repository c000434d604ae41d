import ./hosts { Host, Pair, Setup, dash, noisy_sticker }

const setup = Setup { width: 640, height: 480 }

test "the ship isn't in step with a restarted home whose first packet was lost" {
  var pair = Pair.new([], [], setup)
  placed = pair.home.draw(noisy_sticker(1))
  _ = pair.settle()
  (saved, wait) = each((1, 0s), (0, 1h))
  pair.home.restart(pair.home.drawing.history()[..saved])
  _ = pair.home.send()
  for x in 0..5 {
    _ = pair.home.drawing.draw(dash(i16(x)), Moment.from_ms(placed.stamp.time) + wait)
    loop {
      (from_ship, from_home) = (pair.ship.send_all(), pair.home.send_all())
      if from_ship.size + from_home.size == 0 { break }
      pair.home.receive_all(from_ship)
      for packet in from_home {
        _ = pair.ship.receive(packet)
        expect not pair.ship.is_in_step() or pair.ship.has_history_of(pair.home)
      }
    }
  }

  if each(false, true) { pair.ship.link.try_again() } else { pair.home.link.try_again() }
  _ = pair.settle()
  expect pair.ship.drawing.history().size == 6
}

test "a late packet that shows something else ends being in step, until it's been asked about" {
  var pair = Pair.in_step([], setup)
  _ = pair.home.draw(dash(0))
  late = pair.home.send_all()
  _ = pair.home.draw(dash(1))
  pair.ship.receive_all(late)
  _ = pair.settle()

  // Home's retry is newer than that packet, but it's no answer.
  pair.home.link.try_again()
  pair.ship.receive_all(late + pair.home.send_all())
  expect not pair.ship.is_in_step()
  expect pair.settle().bytes < 100
}

test "a late packet is asked about even if its number is the highest yet" {
  var pair = Pair.in_step(hosts.pen_drawing(each(0..4)), setup)
  for _ in 0..100 {
    pair.home.link.try_again()
    _ = pair.home.send_all()
  }

  _ = pair.home.draw(noisy_sticker(1))
  late = pair.home.send_all()
  pair.home.restart(pair.ship.drawing.history())
  _ = pair.settle()
  pair.ship.receive_all(late)
  expect not pair.ship.is_in_step()
  expect pair.settle() succeeds
}

test "a mark from before a restart doesn't vouch for the restarted side" {
  var pair = Pair.in_step([], setup)
  _ = pair.home.draw(dash(0))
  late = pair.home.send_all()
  pair.home.restart([])
  pair.ship.receive_all(pair.home.send_all() + late)
  expect not pair.ship.is_in_step()
  expect pair.settle() succeeds
}

fn Host.has_history_of(self, other: Host) -> Bool { @drawing.history() == other.drawing.history() }
