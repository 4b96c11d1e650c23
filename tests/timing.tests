import netboot { QueryKind, Timing, Transport }
import ../samples { offer_from }
import ./lab {
  boot, config, discovers, exact_start, network, server, servers_asked, setbacks, use_exact_times,
}
import ./transports { FaultySender, HoldingBack, Overrunning }

test "an offer counts only if it comes within the window" {
  use_exact_times()
  (delay, winner) = each((999ms, "alpha"), (1001ms, "beta"))
  with Transport = network([server("alpha", on_discover: [:delay(delay)]), server("beta")]) {
    expect boot() == offer_from(winner)
  }
}

test "a late offer is ignored even if the transport waits for it past the window"
    with Transport = network([server("alpha", on_discover: [:delay(5s)]), server("beta")]) {
  with Transport = Overrunning { time: 1m } { expect boot() == offer_from("beta") }
}

test "the window and the confirmation wait last as long as they're set to, at any scale"
    with Transport = network([server("alpha", on_request: [:drop])]) {
  use_exact_times()
  offer_window = each(1ms, 45s, 100h)
  confirmation_wait = each(2ms, 50s, 200h)
  timing = Timing { offer_window, confirmation_wait, lifetime: 1000h, tries: 1 }
  expect setbacks(config(timing), _ => 0) == [:unconfirmed]
  expect Transport.sent[1].time - Transport.sent[0].time == offer_window
  expect Clock.monotonic() - Transport.sent[1].time == confirmation_wait
}

// The request goes out after 1s, and the wait for its confirmation would outlast the transaction.
const short_lived = Timing { confirmation_wait: 1m, lifetime: 3s }

test "a confirmation just before the expiry is accepted" {
  use_exact_times()
  with Transport = network([server("alpha", on_request: [:delay(1999ms)])]) {
    expect boot(config(short_lived)) == offer_from("alpha")
  }
}

test "a confirmation at or after the expiry isn't" {
  use_exact_times()
  with Transport = network([server("alpha", on_request: [:delay(each(2s, 2001ms))])]) {
    expect setbacks(config(short_lived), _ => 0) == [:expired, :expired, :expired]
  }
}

test "a repeated offer is requested once" {
  with Transport = network([
    server("alpha", on_discover: [:repeat(each(0s, 500ms, 1500ms))], on_request: [:drop]),
  ]) {
    expect setbacks(config(Timing { tries: 1 }), _ => 0) == [:unconfirmed]
    expect servers_asked(Transport.sent) == ["alpha"]
  }
}

test "a transaction that has expired doesn't hold up the retry"
    with Transport = network([server("alpha", on_request: [:drop, :answer])]) {
  use_exact_times()
  expect boot(config(short_lived)) == offer_from("alpha")

  [first, second] = discovers(Transport.sent)[..] else panic("expected two discovers")
  expect second.time - first.time == short_lived.lifetime + short_lived.first_delay
}

test "a send that never returns is interrupted at the expiry"
    with Transport = network([server("alpha")]) {
  start = exact_start()
  kind = each(QueryKind.discover, :request(offer_from("alpha")))
  with Transport = FaultySender { kinds: [kind], fault: :slow(forever) } {
    expect setbacks(config(Timing { tries: 2 }), _ => 0) == [:expired, :expired]
  }

  // That's two lifetimes, and the delay between them.
  expect Clock.monotonic() - start == 21s
}

test "a send may take any time short of the expiry" with Transport = network([server("alpha")]) {
  use_exact_times()
  kind = each(QueryKind.discover, :request(offer_from("alpha")))
  with Transport = FaultySender { kinds: [kind], fault: :slow(8999ms) } {
    expect boot() == offer_from("alpha")
  }

  expect Transport.sent.size == 2
}

test "a slow discover doesn't keep the window open past the expiry"
    with Transport = network([server("alpha")]) {
  start = exact_start()
  with Transport = FaultySender { kinds: [:discover], fault: :slow(9500ms) } {
    expect setbacks(config(Timing { tries: 1 }), _ => 0) == [:expired]
  }

  expect Clock.monotonic() - start == 10s
}

test "a confirmation is ignored if the transport holds on to it until the expiry"
    with Transport = network([server("alpha", on_request: [:delay(1s)])]) {
  with Transport = HoldingBack { kind: :confirm, time: 1s } {
    expect setbacks(config(Timing { tries: 1, lifetime: 3s }), _ => 0) == [:expired]
    expect Transport.receive.calls.last()?.result
      is some(:received(netboot.Reply { kind: :confirm, .. }))
  }
}

test "it boots with the shortest and the longest timings"
    with Transport = network([server("alpha", on_discover: [:drop, :answer])]) {
  use_exact_times()
  timing = each(
    Timing { offer_window: 1us, confirmation_wait: 1us, first_delay: 1us, max_delay: 1us },
    Timing {
      confirmation_wait: forever,
      lifetime: forever,
      max_delay: forever,
      tries: Int.max_value(),
    },
  )

  expect boot(config(timing)) == offer_from("alpha")
}
