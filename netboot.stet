// The client side of a small network boot handshake. This file has the types that a caller fills in
// and the port that it provides. The calls are `boot`, in boot.stet, and a Lease's, in lease.stet.

pub module

import clock
import tasks
import ./config as configuration
import ./delays { Delay }
import ./messages
import ./ranking
import ./term { Term }
import ./transaction { Transaction, Verdict }

part boot, negotiation      // getting a lease
part lease, renewal, tries  // keeping it and giving it back
part exchange, waiting      // what both of those use

pub type PositiveDuration = configuration.PositiveDuration

pub type Address = configuration.Address
pub type Config = configuration.Config
pub type Tries = configuration.Tries
pub type Spread = configuration.Spread
pub type Timing = configuration.Timing
pub type TransactionId = messages.TransactionId
pub type Image = messages.Image
pub type Offer = messages.Offer
pub type Query = messages.Query
pub type QueryKind = messages.QueryKind
pub type LeaseSeconds = messages.LeaseSeconds
pub type Reply = messages.Reply
pub type ReplyKind = messages.ReplyKind
pub type Preferences = ranking.Preferences

// The program supplies this. It may lose, delay, repeat and reorder messages. The client interrupts
// each wait when its time is up, and the provider then returns `:canceled`. Either operation
// returns `:closed` if the transport will never work again, and that ends the work that called it.
pub port Transport {
  // This doesn't say `dials to`, since programs could then only add the package as `trusted`.
  send(to: Address, query: Query) within forever -> sent | failed | closed

  // Waits for the next message. `:unreadable` is for one that isn't a Reply.
  receive() within forever -> received(Reply) | unreadable | closed
}
