// Paints a shared drawing from marks that arrive late, repeated or out of order.

pub module

import ./core/areas
import ./core/drawing
import ./core/envelope
import ./core/grid
import ./core/ledger
import ./core/link
import ./core/marks
import ./core/reader
import ./core/stamps
import ./core/writer

pub type Author = stamps.Author
pub type Time = stamps.Time
pub type Stamp = stamps.Stamp
pub type Color = marks.Color
pub type Point = marks.Point
pub type Line = marks.Line
pub type Picture = marks.Picture
pub type Mark = marks.Mark
pub type RedoNumber = ledger.RedoNumber
pub type Action = ledger.Action
pub type Message = ledger.Message
pub type Side = grid.Side
pub type Area = areas.Area
pub type Paper = drawing.Paper
pub type Change = drawing.Change
pub type OutOfStamps = drawing.OutOfStamps
pub type UndoRefusal = drawing.UndoRefusal
pub type RedoRefusal = drawing.RedoRefusal
pub type Drawing = drawing.Drawing
pub type PacketSize = link.PacketSize
pub type PacketRefusal = envelope.PacketRefusal
pub type Link = link.Link

pub const white: Paper = drawing.white

// Turns messages into bytes, to send or to save. The bytes have no checksum.
pub fn encode(messages: List<Message>) -> List<u8> {
  claim decode(result) == messages

  writer.encode(messages)
}

// Returns none if the bytes are cut short, or don't hold messages.
pub fn decode(encoded: [u8]) -> List<Message>? {
  claim never panics

  reader.decode(encoded)
}
