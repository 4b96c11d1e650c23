// What the caller tells the client.

import net

// Only the program can make a Host, so the package can't name one that it wasn't given.
pub data Address { host: Host, port: net.Port }

Address is Shown {
  fn text(self) -> Text { "{@host} port {@port.number()}" }
}

pub data Config {
  client: Text,  // the machine's name for servers, such as its hardware address
  broadcast: Address,
  timing: Timing = Timing {},
}

pub type PositiveDuration = Duration where it > 0s

// A transaction has to outlast its window, or no offer could ever be requested.
pub data Timing {
  offer_window: PositiveDuration = 1s,       // how long to collect offers
  confirmation_wait: PositiveDuration = 2s,  // how long to wait after each request
  lifetime: PositiveDuration = 10s,          // from opening a transaction to its expiry
} where offer_window < lifetime
