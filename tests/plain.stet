// A slow and obvious painter, written from the rules. It shares only its types with the package.

import /doodles { Action, Area, Color, Line, Mark, Message, Picture, Point, Stamp }

// Paints the marks that aren't undone, oldest first, and returns the pixels row by row.
pub fn paint(messages: [Message], width: Int, height: Int, paper: Color) -> List<Color> {
  var picture = List.filled(width * height, paper)
  for message in messages.sorted_by(message => (message.stamp.time, message.stamp.author)) {
    mark = mark_in(message.action) else continue
    turn = turn_of(message.action)
    if messages.any(other => other.stamp == message.stamp and turn_of(other.action) > turn) {
      continue
    }

    for at, edit pixel in picture {
      (x, y) = (at % width, at / width)
      match mark {
        :stroke(line, color) => if line_covers(line, x, y) { pixel = over(color, pixel) }
        :eraser(line) => if line_covers(line, x, y) { pixel = paper }
        :sticker(corner, image) => if color_at(image, x - corner.x, y - corner.y) is some(color) {
          pixel = over(color, pixel)
        }
      }
    }
  }

  picture
}

// How many times the mark had been undone or redone, once this action was made.
table turn_of(action: Action) -> Int {
  :draw(_)           => 0
  :undo              => 1
  :redo(number, _)   => 2 * number
  :undo_redo(number) => 2 * number + 1
}

pub fn mark_in(action: Action) -> read Mark? {
  if action is :draw(mark) | :redo(_, mark) { mark } else { none }
}

// Returns one pixel of a history, which is oldest first and has one message for each stamp.
pub fn pixel_of(history: [Message], x: Int, y: Int, paper: Color) -> Color {
  var pixel = paper
  for message in history {
    if color_of(message.action, x, y, paper) is some(color) { pixel = over(color, pixel) }
  }

  pixel
}

// Follows a drawing call by call. Each pixel has a list of the marks on it, oldest first.
pub type Tracker {
  width: Int,
  paper: Color,
  actions: Map<Stamp, Action> = Map(),
  dabs: List<List<Dab>>,
  pub readonly picture: List<Color>,
}

data Dab { stamp: Stamp, color: Color }

pub fn Tracker.new(width: Int, height: Int, paper: Color) -> Tracker {
  count = width * height
  Tracker {
    width,
    paper,
    dabs: List.filled(count, List<Dab>()),
    picture: List.filled(count, paper),
  }
}

// A pixel is reported if a mark is added or undone there, and no newer opaque mark hides it.
pub fn Tracker.receive_all(edit self, messages: [Message]) -> List<Area> {
  var reported = Set<Int>()
  for message in messages.sorted_by(message => (message.stamp.time, message.stamp.author)) {
    if @actions.get(message.stamp) is some(known) and not beats(message.action, known) { continue }
    @actions[message.stamp] = message.action
    for at, edit dabs in @dabs {
      color = color_of(message.action, at % @width, at / @width, @paper)
      if put(edit dabs, message.stamp, color) { reported.add(at) }
    }
  }

  for at in reported {
    @picture[at] = @paper
    for dab in @dabs[at] { @picture[at] = over(dab.color, @picture[at]) }
  }

  areas_around(reported.map(at => (at % @width, at / @width)))
}

pub fn Tracker.history(self) -> List<Message> {
  messages = @actions.map((stamp, action) => Message { stamp, action })
  messages.sorted_by(message => (message.stamp.time, message.stamp.author))
}

// Sets or clears one stamp's color on a pixel. Returns whether the pixel has to be reported.
fn put(edit dabs: List<Dab>, stamp: Stamp, color: Color?) -> Bool {
  at = dabs.partition_point(dab => dab.stamp < stamp)
  had_one = dabs.get(at)?.stamp == stamp
  if not had_one and color is none { return false }
  if had_one { dabs.remove(at) }
  is_hidden = dabs[at..].any(dab => dab.color.alpha == 255)
  if color is some(new) { dabs.insert(at, Dab { stamp, color: new }) }
  not is_hidden
}

// Decides between two actions with one stamp. Between two marks of one turn the choice is
// arbitrary, but every version has to make the same one.
fn beats(action: Action, known: Action) -> Bool {
  if turn_of(action) != turn_of(known) { return turn_of(action) > turn_of(known) }
  mark = mark_in(action) else return false
  known_mark = mark_in(known) else return false
  match (mark, known_mark) {
    (:sticker(a, b), :sticker(c, d)) => (a, b) > (c, d)
    (:eraser(a), :eraser(b)) => a > b
    (:stroke(a, b), :stroke(c, d)) => (a, b) > (c, d)
    (:sticker(_, _), _) | (_, :stroke(_, _)) => true
    else => false
  }
}

// Returns none if the action puts nothing on the pixel.
fn color_of(action: Action, x: Int, y: Int, paper: Color) -> Color? {
  match try mark_in(action) {
    :stroke(line, color) => if line_covers(line, x, y) { color } else { none }
    :eraser(line) => if line_covers(line, x, y) { paper } else { none }
    :sticker(corner, image) => {
      color = try color_at(image, x - corner.x, y - corner.y)
      if color.alpha > 0 { color } else { none }
    }
  }
}

// Puts a box around the pixels in each square of 32, and joins the boxes that meet side by side.
fn areas_around(pixels: [(Int, Int)]) -> List<Area> {
  var groups = List<List<(Int, Int)>>()
  squares = pixels.group_by(((x, y)) => (y / 32, x / 32)).entry_list()
  for square in squares.sorted_by(square => square.key) {
    next = box_around(square.value)
    if edit groups.last() is some(group) and meet(box_around(group), next) {
      group.extend(square.value)
    } else {
      groups.push(square.value)
    }
  }

  groups.map(group => box_around(group))
}

fn meet(left: Area, right: Area) -> Bool {
  left.x + left.width == right.x and left.y / 32 == right.y / 32
}

fn box_around(pixels: [(Int, Int)]) -> Area {
  (xs, ys) = (pixels.map(pixel => pixel.0).sorted(), pixels.map(pixel => pixel.1).sorted())
  last = pixels.size - 1
  Area { x: xs[0], y: ys[0], width: xs[last] - xs[0] + 1, height: ys[last] - ys[0] + 1 }
}

fn color_at(image: Picture, x: Int, y: Int) -> Color? {
  if x < 0 or y < 0 or x >= image.width or y >= image.height { return none }
  at = (y * image.width + x) * 4
  rgba = image.rgba
  Color { red: rgba[at], green: rgba[at + 1], blue: rgba[at + 2], alpha: rgba[at + 3] }
}

pub fn over(top: Color, under: Color) -> Color {
  Color {
    red: mix(top.red, under.red, top.alpha),
    green: mix(top.green, under.green, top.alpha),
    blue: mix(top.blue, under.blue, top.alpha),
  }
}

fn mix(top: Int, under: Int, alpha: Int) -> u8 {
  u8((top * alpha + under * (255 - alpha) + 127) / 255)
}

pub fn line_covers(line: Line, x: Int, y: Int) -> Bool {
  for i, point in line.points {
    if segment_covers(line.points[max(i - 1, 0)], point, line.radius, x, y) { return true }
  }

  false
}

// Whether the pixel is within radius + 1/2 of the nearest point of the segment.
fn segment_covers(a: Point, b: Point, radius: Int, x: Int, y: Int) -> Bool {
  limit = (2 * radius + 1) * (2 * radius + 1)
  (dx, dy) = (Int(b.x) - a.x, Int(b.y) - a.y)
  along = (x - a.x) * dx + (y - a.y) * dy
  length_squared = dx * dx + dy * dy
  if along <= 0 { return 4 * ((x - a.x).pow(2) + (y - a.y).pow(2)) <= limit }
  if along >= length_squared { return 4 * ((x - b.x).pow(2) + (y - b.y).pow(2)) <= limit }
  across = i128((x - a.x) * dy - (y - a.y) * dx)
  4 * across * across <= i128(limit) * length_squared
}
