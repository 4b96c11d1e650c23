// The client side of a small network boot handshake.

pub module
