# doodles
A Stet package that paints a shared drawing from marks that arrive late, repeated or out of order.
