// Compares the package with the plain painter, on random histories.

import random { Rng }
import /doodles { Color, Drawing, Line, Mark, Message, Point }
import ./helpers { drawn, picture_of }
import ./plain

// Four tiles, three of which the canvas's edge cuts short.
const width = 44
const height = 38
const paper: doodles.Paper = Color { red: 250, green: 240, blue: 220 }

fn any_byte(edit rng: Rng) -> u8 { u8(rng.below(256)) }

fn any_point(edit rng: Rng) -> Point {
  Point { x: i16(rng.below(width + 16) - 8), y: i16(rng.below(height + 16) - 8) }
}

fn any_line(edit rng: Rng) -> Line {
  Line {
    points: List.filled_by(1 + rng.below(3), _ => any_point(edit rng)),
    radius: u8(rng.below(12)),
  }
}

fn any_color(edit rng: Rng) -> Color {
  Color { red: any_byte(edit rng), green: any_byte(edit rng), blue: any_byte(edit rng) }
}

fn any_mark(edit rng: Rng) -> Mark {
  match rng.below(5) {
    0 => :eraser(any_line(edit rng))
    else => :stroke(any_line(edit rng), any_color(edit rng))
  }
}

// Both authors make a mark at each time.
fn any_history(edit rng: Rng) -> List<Message> {
  List.filled_by(rng.below(20), i => drawn(1 + i / 2, u8(1 + i % 2), any_mark(edit rng)))
}

fn shuffled_with_repeats(messages: [Message], edit rng: Rng) -> List<Message> {
  var arrivals = messages + messages.filter(_ => rng.chance(0.3))
  rng.shuffle(edit arrivals)
  arrivals
}

test "any order of arrival, with repeats, gives the plain painter's picture" (seed: u32) {
  var rng = random.new(seed), drawing = Drawing.new(1, width, height, paper)
  history = any_history(edit rng)
  for message in shuffled_with_repeats(history, edit rng) { drawing.receive(message) }
  expect picture_of(drawing) == plain.paint(history, width, height, paper)
}
