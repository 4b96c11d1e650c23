// Each offer that's read within the window counts once, and no other does.

import netboot { Reply, Timing, Transport }
import ../samples { offer_from }
import ./lab { boot, config, network, server, servers_asked, setbacks, use_exact_times }
import ./transports { Blocking, Overrunning }

test "an offer counts only if it comes within the window" {
  use_exact_times()
  (delay, winner) = each((999ms, "alpha"), (1001ms, "beta"))
  with Transport = network([server("alpha", on_discover: [:delay(delay)]), server("beta")]) {
    expect boot() == offer_from(winner)
  }
}

test "a late offer is ignored even if the transport waits for it past the window"
    with Transport = network([server("alpha", on_discover: [:delay(5s)]), server("beta")]) {
  with Transport = Overrunning { time: 1m } { expect boot() == offer_from("beta") }
}

test "a repeated offer is requested once" {
  with Transport = network([
    server("alpha", on_discover: [:repeat(each(0s, 500ms, 1500ms))], on_request: [:drop]),
  ]) {
    expect setbacks(config(Timing { tries: 1 }), _ => 0) == [:unconfirmed]
    expect servers_asked(Transport.sent) == ["alpha"]
  }
}

test "a flood of other traffic doesn't hold the window open" with Transport = network([]) {
  stray = Reply {
    transaction: netboot.TransactionId { attempt: "other", number: 1 },
    kind: :offer,
    offer: offer_from("alpha"),
  }

  start = Clock.monotonic()
  with Transport = Blocking { time: 1ms, outcome: each(:received(stray), :unreadable) } {
    expect setbacks(config(Timing { tries: 1 }), _ => 0) == [:no_offers]
  }

  expect Clock.monotonic() - start < 1010ms
}
