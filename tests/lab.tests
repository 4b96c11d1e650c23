// The lab that these tests boot in. They see only what a user of the package would.

import netboot {
  Action, Address, Config, FakeNetwork, KeepError, Lease, LeaseLengths, Offer, Preferences,
  ScriptedServer, SentQuery, Setback, Timing, TransactionId,
}
import sim
import tasks
import ../samples { offer_from }

// The simulator makes each call of a fake take a few milliseconds, to bring out races. That would
// shift the times that a test expects and break its ties, so a test with exact times turns it off.
// The others leave it on.
pub fn use_exact_times() { sim.set_max_delay(0ms) }

// Does the same, and returns the time now, which such a test counts from.
pub fn exact_start() -> MonotonicTime {
  use_exact_times()
  Clock.monotonic()
}

pub fn address(name: Str) -> Address { Address { host: "{name}.lab.example", port: 6700 } }

// A server with one offer, under its own name.
pub fn server(
  name: Str,
  leases: LeaseLengths = [none],
  on_discover: [Action] = [:answer],
  on_request: [Action] = [:answer],
  on_renew: [Action] = [:answer],
) -> ScriptedServer {
  ScriptedServer {
    at: address(name),
    offers: [offer_from(name)],
    on_discover,
    on_request,
    on_renew,
    lease_seconds: leases,
  }
}

pub fn network(take servers: List<ScriptedServer>) -> FakeNetwork {
  FakeNetwork(address("all"), servers)
}

// A network with just alpha, which answers a boot at once and grants 60s. At the default timing,
// the lease is from 1s to 61s after the start, and the first renewal is at 31s, in transaction 2.
pub fn only_alpha(on_renew: [Action]) -> FakeNetwork {
  network([server("alpha", leases: [60], on_renew: on_renew)])
}

pub fn config(timing: Timing = Timing {}, fallbacks: [Str] = []) -> Config {
  Config {
    client: "node-7",
    broadcast: address("all"),
    fallback_servers: fallbacks.map(address),
    timing,
  }
}

const preferences = Preferences { servers: ["alpha", "beta"], versions: ["2.0"] }

pub fn boot_lease(given: Config = config()) -> Lease {
  netboot.boot(given, offer => preferences.rank(offer))
}

pub fn boot(given: Config = config()) -> Offer { boot_lease(given).offer }

// Keeps the lease, cancels that at this time, and returns why the keeping stopped.
pub fn keep_until(edit lease: Lease, time: MonotonicTime) -> KeepError {
  tasks.cancel_when(
    () => lease.keep() catch reason { reason },
    () => { _ = tasks.sleep(time - Clock.monotonic()) },
  )
}

// The caller keeps the lease for a while, cancels that, and leaves a gap before its next turn.
pub data Turn { length: Duration, gap: Duration = 0s }

// Goes round the turns until the lease is lost or it's this time. With none, it never cancels.
pub fn keep_in_turns(
  edit lease: Lease,
  turns: [Turn],
  until: MonotonicTime = MonotonicTime.distant_future(),
) -> KeepError {
  if turns.is_empty() {
    return lease.keep() catch reason { reason }
  }

  loop {
    for turn in turns {
      reason = keep_until(edit lease, min(Clock.monotonic() + turn.length, until))
      expect (reason == :canceled) == lease.is_held()
      if reason != :canceled or Clock.monotonic() >= until { return reason }
      _ = tasks.sleep(turn.gap)
    }
  }
}

// Where each renewal went, and how long after the first query.
pub fn renewals(sent: [SentQuery]) -> List<(Address, Duration)> {
  sent.filter(each => each.query.kind is :renew(_)).map(each => (each.to, each.time - sent[0].time))
}

pub fn releases(sent: [SentQuery]) -> List<SentQuery> {
  sent.filter(each => each.query.kind is :release(_))
}

// Queries to this address at each of these seconds.
pub fn to_at(name: Str, seconds: [Int]) -> List<(Address, Duration)> {
  seconds.map(second => (address(name), 1s * second))
}

pub fn discovers(sent: [SentQuery]) -> List<SentQuery> {
  sent.filter(each => each.query.kind == :discover)
}

// `time` counts from the first query.
pub data Request { offer: Offer, transaction: TransactionId, time: Duration }

pub fn requests(sent: [SentQuery]) -> List<Request> {
  sent.filter_map(each => {
    :request(offer) = each.query.kind else return none
    Request { offer, transaction: each.query.transaction, time: each.time - sent[0].time }
  })
}

// The servers whose offers were requested, in order.
pub fn servers_asked(sent: [SentQuery]) -> List<Text> {
  requests(sent).map(each => each.offer.server)
}

// Why each transaction failed, in an attempt that has to give up.
pub fn setbacks(given: Config, policy: readonly fn(Offer) -> Int?) -> List<Setback> {
  lease = netboot.boot(given, policy) catch :gave_up(tries) {
    return tries.map(each => each.setback)
  }

  panic("it booted from {lease.offer.server}")
}
