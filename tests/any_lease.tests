// Keeps a lease under simulated faults, and judges the client only by what crossed the transport.

import netboot { Timing, Transport }
import sim
import ../samples { offer_from }
import ./lab { boot_lease, config, keep_until, network, server }
import ./transports { Breakable }

// The end of the latest lease that the client had heard confirmed by this time, counting only
// confirmations that came in time and for its latest query.
fn Breakable.reserved_until(self, time: MonotonicTime, at_boot: MonotonicTime) -> MonotonicTime {
  var until = at_boot
  for (heard, reply) in @heard {
    latest = @asked.last_where(
      each => each.time <= heard and each.query.transaction == reply.transaction
    ) else continue
    is_current = not @asked.any(each => latest.time < each.time < heard)
    if is_current and heard <= time and heard < until and reply.kind == :confirm {
      until = latest.time + 1s * (reply.lease_seconds else panic("alpha always gives a length"))
    }
  }

  until
}

test "whatever fails, the machine is on its address only while the server has set it aside"
    with Transport = network([
      server("alpha", leases: [20, 8, 30, 12], on_renew: [:repeat(5s), :delay(3s), :answer]),
    ]) {
  given = config(Timing { tries: 1, spread: each(0, 50) }, ["alpha"])
  var lease = boot_lease(given)
  at_boot = lease.ends() else panic("alpha always gives a length")
  with Transport = Breakable {} {
    simulate(() => {
      for _ in 0..2 {
        closes = Transport.closes
        reason = keep_until(edit lease, Clock.monotonic() + 25s)
        expect Transport.closes - closes == if reason == :transport_closed { 1 } else { 0 }
        expect reason != :declined and reason != :given_back
        expect reason != :ran_out or (Sim.has_faults() and not lease.is_held())
        expect not lease.is_held()
          or Clock.monotonic() < Transport.reserved_until(Clock.monotonic(), at_boot)
      }

      lease.give_back() catch _ { expect Sim.has_faults() }
    })

    expect not lease.is_held() and lease.offer == offer_from("alpha")
    asked = Transport.asked
    expect asked.all(each => each.time < Transport.reserved_until(each.time, at_boot))
    expect asked.all(each => each.query.client == "node-7")
    expect asked.all(each => each.to == given.broadcast or given.fallback_servers.has(each.to))
    expect Set.of(asked.map(each => each.query.transaction.number) + [1]).size == asked.size + 1
  }
}
