import doodles { Author, Color, Line, Message, Point }
import ./helpers { blue, green, red }
import ./hosts { Host, Pair, Setup }

const setup = Setup { width: 640, height: 480 }

fn Host.dot(edit self, place: i16, color: Color, after_noon: Duration) -> Message {
  line = Line { points: [Point { x: place, y: place }], radius: 10 }
  @drawing.draw(:stroke(line, color), Moment.from_seconds(1_799_409_600) + after_noon).message
}

// Returns the sides once they've caught up, and the red dot that home's backup lacked.
fn restore_home_as(author: Author) -> (Pair, Message) {
  var pair = Pair.new([], [], setup)
  _ = pair.ship.dot(50, blue, 8h)
  _ = pair.settle()
  backup = pair.home.drawing.history()
  red_dot = pair.home.dot(100, red, 1m)
  _ = pair.settle()
  pair.home = Host.new(author, backup, setup)
  _ = pair.home.dot(200, green, 2h)
  _ = pair.settle()
  (pair, red_dot)
}

fn Host.dots(self) -> List<Color> { [50, 100, 200].filter_map(at => @drawing.pixel(at, at)) }

test "a device that's restored under a new author number loses no mark, but can't undo its old ones" {
  var (pair, red_dot) = restore_home_as(3)
  expect pair.ship.dots() == [blue, red, green] and pair.home.dots() == [blue, red, green]
  expect pair.home.drawing.undo(red_dot.stamp) fails :not_yours
}

test "one that keeps its number can lose a mark, as README.md warns" {
  (pair, _) = restore_home_as(2)
  expect pair.ship.dots() == [blue, doodles.white, green] and pair.home.dots() == pair.ship.dots()
}

test "and its undo can be reversed by a redo from before the restore" {
  var pair = Pair.new([], [], setup)
  stamp = pair.home.dot(100, red, 0s).stamp
  backup = pair.home.drawing.history()
  _ = pair.home.drawing.undo(stamp)
  _ = pair.home.drawing.redo(stamp)
  _ = pair.settle()

  pair.home.restart(backup)
  _ = pair.home.drawing.undo(stamp)
  expect pair.home.drawing.pixel(100, 100) == doodles.white
  _ = pair.settle()
  expect pair.pixel(100, 100) == red

  _ = pair.home.drawing.undo(stamp)
  _ = pair.settle()
  expect pair.pixel(100, 100) == doodles.white
}

type Step = draw | undo | redo | back_up | restore(u8)

test "all that home does counts, if it takes a new number at each restore" (steps: List<Step>) {
  var pair = Pair.new([], [], setup), meant = Map<doodles.Stamp, Message>()
  _ = pair.ship.dot(50, blue, 8h)
  _ = pair.settle()
  var backups: List<List<Message>> = [pair.home.drawing.history()], last: Message? = none
  for turn, step in steps {
    match step {
      :draw => last = pair.home.dot(i16(turn), red, 1m)
      :undo =>
        last = pair.home.drawing.undo(pair.home.drawing.newest_own_mark() else continue).message
      :redo =>
        last = (pair.home.drawing.redo(last?.stamp else continue) catch _ { continue }).message
      :back_up => backups.push(pair.home.drawing.history())
      :restore(which) => {
        author = pair.home.drawing.author.checked_add(1) else break
        pair.home = Host.new(author, backups[which % backups.size], setup)
        continue
      }
    }

    if last is some(message) { meant[message.stamp] = message }
    _ = pair.settle()
  }

  _ = pair.settle()
  for _, message in meant { expect pair.home.drawing.history().has(message) }
}
