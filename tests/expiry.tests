// Nothing is accepted, requested or waited for once its transaction has expired.

import netboot { QueryKind, Timing, Transport }
import tasks
import ../samples { offer_from }
import ./lab {
  boot, boot_lease, config, discovers, exact_start, network, only_alpha, renewals, server,
  servers_asked, setbacks, to_at, use_exact_times,
}
import ./transports { FaultySender, HoldingBack }

// The request goes out after 1s, and the wait for its confirmation would outlast the transaction.
const short_lived = Timing { confirmation_wait: 1m, lifetime: 3s }

test "a confirmation just before the expiry is accepted" {
  use_exact_times()
  with Transport = network([server("alpha", on_request: [:delay(1999ms)])]) {
    expect boot(config(short_lived)) == offer_from("alpha")
  }
}

test "a confirmation at or after the expiry isn't" {
  use_exact_times()
  with Transport = network([server("alpha", on_request: [:delay(each(2s, 2001ms))])]) {
    expect setbacks(config(short_lived), _ => 0) == [:expired, :expired, :expired]
  }
}

test "a confirmation is ignored if the transport holds on to it until the expiry"
    with Transport = network([server("alpha", on_request: [:delay(1s)])]) {
  with Transport = HoldingBack { kind: :confirm, time: 1s } {
    expect setbacks(config(Timing { tries: 1, lifetime: 3s }), _ => 0) == [:expired]
    expect Transport.receive.calls.last()?.result
      is some(:received(netboot.Reply { kind: :confirm, .. }))
  }
}

test "a policy that outlasts the transaction gets nothing requested"
    with Transport = network([server("alpha")]) {
  found = setbacks(config(), _ => {
    _ = tasks.sleep(9s)
    0
  })

  expect found == [:expired, :expired, :expired]
  expect servers_asked(Transport.sent).is_empty()
}

test "the next best offer isn't requested once the transaction has expired" {
  with Transport = network([server("alpha", on_request: [:drop]), server("beta")]) {
    expect setbacks(config(Timing { tries: 1, lifetime: 2500ms }), _ => 0) == [:expired]
    expect servers_asked(Transport.sent) == ["alpha"]
  }
}

test "a transaction that has expired doesn't hold up the retry"
    with Transport = network([server("alpha", on_request: [:drop, :answer])]) {
  use_exact_times()
  expect boot(config(short_lived)) == offer_from("alpha")

  [first, second] = discovers(Transport.sent)[..] else panic("expected two discovers")
  expect second.time - first.time == short_lived.lifetime + short_lived.first_delay
}

test "a send that never returns is interrupted at the expiry"
    with Transport = network([server("alpha")]) {
  start = exact_start()
  kind = each(QueryKind.discover, :request(offer_from("alpha")))
  with Transport = FaultySender { kinds: [kind], fault: :slow(forever) } {
    expect setbacks(config(Timing { tries: 2 }), _ => 0) == [:expired, :expired]
  }

  // That's two lifetimes, and the delay between them.
  expect Clock.monotonic() - start == 21s
}

test "a send may take any time short of the expiry" with Transport = network([server("alpha")]) {
  use_exact_times()
  kind = each(QueryKind.discover, :request(offer_from("alpha")))
  with Transport = FaultySender { kinds: [kind], fault: :slow(8999ms) } {
    expect boot() == offer_from("alpha")
  }

  expect Transport.sent.size == 2
}

test "a slow discover doesn't keep the window open past the expiry"
    with Transport = network([server("alpha")]) {
  start = exact_start()
  with Transport = FaultySender { kinds: [:discover], fault: :slow(9500ms) } {
    expect setbacks(config(Timing { tries: 1 }), _ => 0) == [:expired]
  }

  expect Clock.monotonic() - start == 10s
}

test "a stuck send is interrupted at each expiry, and at the lease's end"
    with Transport = only_alpha([:drop]) {
  start = exact_start()
  var lease = boot_lease()
  with Transport = FaultySender { kinds: [:renew(lease.offer)], fault: :slow(forever) } {
    expect lease.keep() fails :ran_out
  }

  expect renewals(Transport.sent) == to_at("all", [31, 42, 54])
  expect Clock.monotonic() == start + 61s
}
