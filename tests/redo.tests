import doodles { Area, Change, Color, Drawing, Line, Mark, Picture, Point, Stamp, white }
import random
import ./displays { Display }
import ./helpers { blue, child, dot, drawn, green, red, redone, seafarer, undone, undone_again }

const sea_blue = Color { red: 0, green: 90, blue: 200 }
const orange = Color { red: 255, green: 140, blue: 0 }

// The clock stands still, so marks get the times 1, 2, 3 and so on.
const sea = Stamp { time: 1, author: seafarer }
const fish = Stamp { time: 2, author: child }

// Each message goes to the other side as soon as it's made.
data Family { ship: Drawing, home: Drawing }

fn Family.new() -> Family {
  var family = Family { ship: Drawing.new(seafarer, 640, 480), home: Drawing.new(child, 640, 480) }
  _ = family.ship_draws(:stroke(level(0, 639, 80), sea_blue))
  family.home_draws(:stroke(level(300, 330, 12), orange))
  family
}

fn level(left: i16, right: i16, radius: u8) -> Line {
  Line { points: [Point { x: left, y: 400 }, Point { x: right, y: 400 }], radius }
}

fn Family.ship_draws(edit self, mark: Mark) -> Stamp {
  message = @ship.draw(mark, Moment.epoch()).message
  _ = @home.receive(message)
  message.stamp
}

fn Family.home_draws(edit self, mark: Mark) {
  _ = @ship.receive(@home.draw(mark, Moment.epoch()).message)
}

fn Family.ship_undoes(edit self, stamp: Stamp) { _ = @send_home(@ship.undo(stamp)) }
fn Family.ship_redoes(edit self, stamp: Stamp) { _ = @send_home(@ship.redo(stamp)) }

fn Family.send_home(edit self, change: Change) -> List<Area> {
  packet = doodles.encode([change.message])
  @home.receive_all(doodles.decode(packet) else panic("a message reads back"))
}

// Returns the size of the save.
fn Family.restart_ship(edit self) -> ignorable Size {
  saved = doodles.encode(@ship.history())
  @ship = Drawing.new(seafarer, 640, 480)
  _ = @ship.receive_all(doodles.decode(saved) else panic("a save reads back"))
  saved.size
}

// Returns none unless the sides agree.
fn Family.pixel(self, x: Int, y: Int) -> Color? {
  if @ship.pixel(x, y) == @home.pixel(x, y) { @ship.pixel(x, y) } else { none }
}

test "the sea comes back beneath the fish, and no screen goes stale" {
  var family = Family.new()
  with_sea = Display.of(family.ship)
  family.ship_undoes(sea)
  expect family.pixel(100, 400) == white

  var at_sea = Display.of(family.ship), at_home = copy at_sea
  change = family.ship.redo(sea)
  areas_at_home = family.send_home(change)
  expect change.message.stamp == sea
  expect family.pixel(100, 400) == sea_blue and family.pixel(310, 400) == orange
  at_sea.show(family.ship, change.areas)
  at_home.show(family.home, areas_at_home)
  expect at_sea == with_sea and at_home == with_sea
}

test "the sea comes back beneath what was drawn and erased while it was gone" {
  var family = Family.new()
  family.ship_undoes(sea)
  family.home_draws(:stroke(dot(100, 400, 10), Color { ..red, alpha: 128 }))
  expect family.pixel(100, 400) == Color { red: 255, green: 127, blue: 127 }
  family.home_draws(:eraser(dot(200, 400, 10)))
  family.ship_redoes(sea)
  expect family.pixel(100, 400) == Color { red: 128, green: 45, blue: 100 }
  expect family.pixel(200, 400) == white and family.pixel(150, 400) == sea_blue
}

test "marks are redone in any order, and count for the undo button as they did" {
  var family = Family.new()
  red_dot = family.ship_draws(:stroke(dot(50, 50, 30), red))
  green_dot = family.ship_draws(:stroke(dot(50, 50, 20), green))
  for stamp in each([green_dot, red_dot], [red_dot, green_dot]) { family.ship_undoes(stamp) }
  expect family.ship.newest_own_mark() == sea
  family.ship_redoes(red_dot)
  expect family.ship.newest_own_mark() == red_dot

  blue_dot = family.ship_draws(:stroke(dot(50, 50, 10), blue))
  family.ship_redoes(green_dot)
  expect family.ship.newest_own_mark() == blue_dot
  expect [50, 65, 75].map(x => family.pixel(x, 50)) == [blue, green, red]
}

test "an eraser is undone and redone again and again" {
  var family = Family.new()
  eraser = family.ship_draws(:eraser(dot(310, 400, 20)))
  for _ in 0..3 {
    family.ship_undoes(eraser)
    expect family.pixel(310, 400) == orange
    family.ship_redoes(eraser)
    expect family.pixel(310, 400) == white
  }
}

test "nobody redoes another's mark, one that isn't undone, or one that isn't there" {
  var family = Family.new()
  _ = family.ship.receive(family.home.undo(fish).message)
  (screen, history) = (Display.of(family.ship), family.ship.history())
  expect family.ship.redo(fish) fails :not_yours
  expect family.ship.redo(Stamp { time: 99, author: child }) fails :not_yours
  expect family.ship.redo(sea) fails :nothing_to_redo
  expect family.ship.redo(Stamp { time: 99, author: seafarer }) fails :nothing_to_redo
  expect Display.of(family.ship) == screen and family.ship.history() == history
}

test "a redone sticker is saved, and an undone one can't be redone after a restart" {
  var family = Family.new(), rng = random.new(1)
  var rgba = rng.bytes(128 * 128 * 4)
  for at in 3..rgba.size by 4 { rgba[at] = 255 }
  picture = Picture { width: 128, height: 128, rgba }
  sticker = family.ship_draws(:sticker(Point { x: 0, y: 0 }, picture))
  family.ship_undoes(sticker)
  family.ship_redoes(sticker)
  family.restart_ship()
  corner = Area { x: 0, y: 0, width: 128, height: 128 }
  expect family.ship.rgba(corner) == rgba and family.home.rgba(corner) == rgba
  expect family.ship.newest_own_mark() == sticker

  family.ship_undoes(sticker)
  expect family.restart_ship() < 1000
  expect family.ship.redo(sticker) fails :nothing_to_redo
  expect family.pixel(0, 0) == white
}

test "a second undo in a row changes nothing, and a second redo is refused" {
  var family = Family.new()
  for _ in 0..2 {
    message = family.ship.undo(sea).message
    expect family.ship.undo(sea) == Change { message, areas: [] }
    family.ship_redoes(sea)
    expect family.ship.redo(sea) fails :nothing_to_redo
    expect family.pixel(100, 400) == sea_blue
  }
}

test "a mark that another device took off can't be redone here, even after undoing it again" {
  var family = Family.new()
  _ = family.ship.receive(undone(sea.time, seafarer))
  if each(false, true) { family.ship_undoes(sea) }
  expect family.ship.redo(sea) fails :nothing_to_redo
}

test "a redo comes after all that a device with the same author number has done" {
  var family = Family.new()
  family.ship_undoes(sea)
  if each(false, true) { family.ship_redoes(sea) }
  _ = family.ship.receive(undone_again(sea.time, seafarer, 5))
  _ = family.home.receive(undone_again(sea.time, seafarer, 5))
  family.ship_redoes(sea)
  expect family.pixel(100, 400) == sea_blue
}

test "of two marks with one stamp, the one that was taken off comes back" {
  var family = Family.new()
  rival = drawn(sea.time, seafarer, :stroke(level(1, 639, 80), green))
  _ = family.home.receive(rival)
  expect family.home.pixel(100, 400) == green
  is_rival_early = each(false, true)
  if is_rival_early { _ = family.ship.receive(rival) }
  family.ship_undoes(sea)
  _ = family.ship.receive(rival)
  family.ship_redoes(sea)
  expect family.pixel(100, 400) == if is_rival_early { green } else { sea_blue }
}

test "a mark with a forged number of redos can still be undone" {
  var family = Family.new()
  _ = family.ship.receive(redone(sea.time, seafarer, (1 << 56) - 1, :stroke(level(0, 639, 9), red)))
  family.ship_undoes(sea)
  expect family.ship.redo(sea) fails :nothing_to_redo
  expect family.pixel(100, 400) == white
}
