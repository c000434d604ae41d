// Paints a shared drawing from marks that arrive late, repeated or out of order.

pub module

import ./core/canvas { Canvas }
import ./core/grid { Extent }
import ./core/ledger { Ledger }
import ./core/marks
import ./core/pixels
import ./core/stamps

pub type Author = stamps.Author
pub type Time = stamps.Time
pub type Stamp = stamps.Stamp
pub type Color = marks.Color
pub type Point = marks.Point
pub type Line = marks.Line
pub type Mark = marks.Mark
pub type Action = ledger.Action
pub type Message = ledger.Message
pub type Side = grid.Side

pub type Paper = Color where it.alpha == 255

pub const white: Paper = Color { red: 255, green: 255, blue: 255 }

// One device's copy of the drawing.
pub type Drawing { pub readonly author: Author, ledger: Ledger, canvas: Canvas }

// Every device needs the same paper, and an author that no other device has.
pub fn Drawing.new(author: Author, width: Side, height: Side, paper: Paper = white) -> Drawing {
  canvas = Canvas.new(Extent { width, height }, pixels.pack(paper))
  Drawing { author, ledger: Ledger.new(), canvas }
}

pub fn Drawing.width(self) -> Side { @canvas.extent.width }
pub fn Drawing.height(self) -> Side { @canvas.extent.height }

// Paints a message from any device, in its place in the agreed order.
pub fn Drawing.receive(edit self, message: Message) {
  if @ledger.record(message) is :ignored { return }
  match message.action {
    :draw(mark) => @canvas.add(stamps.rank_of(message.stamp), mark)
  }
}

// Returns none if the pixel is off the canvas.
pub fn Drawing.pixel(self, x: Int, y: Int) -> Color? {
  if not (0 <= x < @width() and 0 <= y < @height()) { return none }
  pixels.unpack(@canvas.pixel(x, y))
}
