// What a message with a wrong time does to both sides. README.md gives these as limits.

import doodles { OutOfStamps, white }
import ./helpers { dot, red, undone }
import ./hosts { Pair, Setup }

const setup = Setup { width: 640, height: 480 }
const day = 24h

test "after one mark from a year ahead, an eraser rubs out a dot that's drawn days later" {
  var pair = Pair.new([], [], setup)
  ahead = pair.ship.draw(:stroke(dot(50, 50), red), later: day * 365)
  _ = pair.ship.drawing.undo(ahead.stamp)
  _ = pair.settle()

  _ = pair.ship.draw(:stroke(dot(300, 300), red))
  _ = pair.ship.draw(:eraser(dot(100, 100, 20)))
  _ = pair.home.draw(:stroke(dot(100, 100), red), later: day * 6)
  _ = pair.settle()
  expect pair.pixel(100, 100) == white

  _ = pair.home.draw(:stroke(dot(100, 100), red), later: day * 6)
  _ = pair.settle()
  expect pair.pixel(100, 100) == red
}

test "a message with the last time stops both sides from drawing, but not from undoing or redoing" {
  var pair = Pair.new([], [], setup)
  stamp = pair.ship.draw(:stroke(dot(100, 100), red)).stamp
  _ = pair.settle()
  _ = pair.home.drawing.receive(undone((1 << 55) - 1, 9))
  _ = pair.settle()
  expect pair.ship.drawing.draw(:stroke(dot(50, 50), red), Clock.now()) fails OutOfStamps {}
  expect pair.home.drawing.draw(:stroke(dot(50, 50), red), Clock.now()) fails OutOfStamps {}

  _ = pair.ship.drawing.undo(stamp)
  _ = pair.settle()
  expect pair.pixel(100, 100) == white
  _ = pair.ship.drawing.redo(stamp)
  _ = pair.settle()
  expect pair.pixel(100, 100) == red
}
