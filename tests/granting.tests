// The lease that a boot gives.

import netboot { ScriptedServer, Timing, Transport }
import tasks
import ../samples { offer_from }
import ./lab {
  boot_lease, config, exact_start, network, only_alpha, server, servers_asked, setbacks,
}
import ./transports { FaultySender }

test "a lease runs from the request, and is over at the very instant that it ends"
    with Transport = network([server("alpha", leases: [60], on_request: [:delay(1500ms)])]) {
  start = exact_start()
  lease = boot_lease()
  expect lease.offer == offer_from("alpha")
  expect Clock.monotonic() == start + 2500ms
  expect lease.ends() == start + 61s

  _ = tasks.sleep(58_499ms)
  expect lease.is_held()
  _ = tasks.sleep(1ms)
  expect not lease.is_held()
}

test "the time that a slow send takes is part of the lease" with Transport = only_alpha([:answer]) {
  start = exact_start()
  with Transport = FaultySender { kinds: [:request(offer_from("alpha"))], fault: :slow(5s) } {
    expect boot_lease().ends() == start + 61s
  }
}

test "the shortest and the longest leases are granted in full" {
  start = exact_start()
  seconds: netboot.LeaseSeconds = each(1, 4_294_967_295)
  with Transport = network([server("alpha", leases: [seconds])]) {
    expect boot_lease().ends() == start + 1s + 1s * seconds
  }
}

test "a confirmation with no length grants an endless lease"
    with Transport = network([server("alpha", leases: [none])]) {
  lease = boot_lease()
  expect lease.ends() is none
  _ = tasks.sleep(100_000h)
  expect lease.is_held()
}

test "a lease that has ended when its confirmation is read gives way to the next offer"
    with Transport = network([
      server("alpha", leases: [1], on_request: [:delay(1500ms)]),
      server("beta", leases: [60]),
    ]) {
  start = exact_start()
  lease = boot_lease()
  expect lease.offer == offer_from("beta")
  expect lease.ends() == start + 62_500ms
  expect servers_asked(Transport.sent) == ["alpha", "beta"]
  expect Transport.sent.map(each => each.time - start) == [0s, 1s, 2500ms]
}

test "such a confirmation is reported as a decline"
    with Transport = network([server("alpha", leases: [1], on_request: [:delay(1s)])]) {
  expect setbacks(config(), _ => 0) == [:declined, :declined, :declined]
}

test "such a confirmation doesn't make its server silent" {
  offers = [offer_from("alpha", "2.0"), offer_from("alpha", "1.0")]
  alpha = ScriptedServer {
    ..server("alpha", leases: [1, 60], on_request: [:delay(1500ms), :answer]),
    offers,
  }

  with Transport = network([alpha, server("beta", leases: [60])]) {
    expect boot_lease(config(Timing { tries: 1 })).offer == offer_from("alpha", "1.0")
  }
}

test "a postponed offer's lease runs from its own request" {
  start = exact_start()
  offers = [offer_from("alpha", "2.0"), offer_from("alpha", "1.0")]
  with Transport = network([
    ScriptedServer { ..server("alpha", leases: [60], on_request: [:drop, :answer]), offers },
  ]) {
    expect boot_lease(config(Timing { tries: 1 })).ends() == start + 63s
  }
}
