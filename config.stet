// What the caller tells the client.

import net

// Only the program can make a Host, so the package can't name one that it wasn't given.
pub data Address { host: Host, port: net.Port }

Address is Shown {
  fn text(self) -> Text { "{@host} port {@port.number()}" }
}

pub data Config {
  client: Text,  // the machine's name for servers, such as its hardware address
  broadcast: Address,
  fallback_servers: List<Address> = [],  // tried in order, if broadcasting gets nowhere
  timing: Timing = Timing {},
}

internal spec fn Config.is_configured(self, address: Address) -> Bool {
  address == @broadcast or @fallback_servers.has(address)
}

// Where a renewal's try goes, after this many earlier ones. Each address has its tries in turn.
internal fn Config.renewal_address(self, first: Address, earlier: Int) -> Address {
  round = @addresses_from(first)
  round[(earlier / @timing.tries) % round.size]
}

// One round of a renewal: `first`, and then the other addresses in order, each of them once.
fn Config.addresses_from(self, first: Address) -> List<Address> {
  claim result.first() == first
  claim every each in result { each == first or @is_configured(each) }
  claim result.has(@broadcast) and every each in @fallback_servers { result.has(each) }

  var round: List<Address> = [first]
  round.push_unique(@broadcast)
  for each in @fallback_servers { round.push_unique(each) }
  round
}

pub type PositiveDuration = Duration where it > 0s
pub type Tries = Int where it >= 1
pub type Spread = Int where 0 <= it <= 50

// A transaction has to outlast its window, or no offer could ever be requested.
pub data Timing {
  offer_window: PositiveDuration = 1s,       // how long to collect offers
  confirmation_wait: PositiveDuration = 2s,  // how long to wait after each request or renewal
  lifetime: PositiveDuration = 10s,          // from opening a transaction to its expiry
  tries: Tries = 3,                          // transactions for each address
  first_delay: PositiveDuration = 1s,        // before the first retry
  max_delay: PositiveDuration = 30s,         // the cap on every delay, even the first
  spread: Spread = 0,                        // the percentage by which a delay may vary
} where offer_window < lifetime

// Returns the next retry's plain delay, which is before any spread, given the last one's, if any.
pub fn Timing.delay_after(self, previous: Duration?) -> Duration {
  claim result
    == min(if previous is some(delay) { delay + delay } else { @first_delay }, @max_delay)

  // Delays grow until they reach the cap, and then stay there.
  claim result <= @max_delay
  claim if previous is some(delay) and 0s < delay <= @max_delay {
    result > delay or result == @max_delay
  }

  uncapped = if previous is some(delay) { delay * 2 } else { @first_delay }
  min(uncapped, @max_delay)
}
