// Paints a shared drawing from marks that arrive late, repeated or out of order.

pub module

import ./core/areas
import ./core/canvas { Canvas }
import ./core/grid { Extent }
import ./core/ledger { Ledger }
import ./core/marks
import ./core/pixels
import ./core/stamps

pub type Author = stamps.Author
pub type Time = stamps.Time
pub type Stamp = stamps.Stamp
pub type Color = marks.Color
pub type Point = marks.Point
pub type Line = marks.Line
pub type Mark = marks.Mark
pub type Action = ledger.Action
pub type Message = ledger.Message
pub type Side = grid.Side
pub type Area = areas.Area

pub type Paper = Color where it.alpha == 255

pub const white: Paper = Color { red: 255, green: 255, blue: 255 }

// One device's copy of the drawing.
pub type Drawing { pub readonly author: Author, ledger: Ledger, canvas: Canvas }

// Every device needs the same paper, and an author that no other device has.
pub fn Drawing.new(author: Author, width: Side, height: Side, paper: Paper = white) -> Drawing {
  canvas = Canvas.new(Extent { width, height }, pixels.pack(paper))
  Drawing { author, ledger: Ledger.new(), canvas }
}

pub fn Drawing.width(self) -> Side { @canvas.extent.width }
pub fn Drawing.height(self) -> Side { @canvas.extent.height }
pub fn Drawing.whole_area(self) -> Area { Area { x: 0, y: 0, width: @width(), height: @height() } }

// Paints a message from any device, in its place in the agreed order. Returns the areas that need
// showing again.
pub fn Drawing.receive(edit self, message: Message) -> List<Area> {
  rank = stamps.rank_of(message.stamp)
  match @ledger.record(message) {
    :ignored => return []
    :added => {}
    :replaced(mark) => @canvas.remove(rank, mark)
  }

  if message.action is :draw(mark) { @canvas.add(rank, mark) }
  @canvas.finish()
}

// Returns none if the pixel is off the canvas.
pub fn Drawing.pixel(self, x: Int, y: Int) -> Color? {
  if not (0 <= x < @width() and 0 <= y < @height()) { return none }
  pixels.unpack(@canvas.pixel(x, y))
}

// Returns an area's pixels row by row, as bytes of red, green, blue and alpha. The alpha is always
// 255. Returns none if any of the area is off the canvas.
pub fn Drawing.rgba(self, area: Area) -> List<u8>? {
  if areas.is_inside(area, @canvas.extent) { @canvas.rgba(area) } else { none }
}
