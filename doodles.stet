// Paints a shared drawing from marks that arrive late, repeated or out of order.

pub module

import ./core/stamps

pub type Time = stamps.Time

pub type Author = stamps.Author
pub type Stamp = stamps.Stamp
