// A closed transport ends a boot or a keeping, and is always reported.

import netboot { Timing, Transport }
import tasks
import ./lab {
  boot, boot_lease, config, exact_start, keep_until, network, only_alpha, renewals, server, to_at,
}
import ./transports { Blocking, Closing, Hiccup }

test "a closed transport ends the attempt" with Transport = network([server("alpha")]) {
  Transport.receive.answer_next(:closed)
  expect boot() fails :transport_closed
}

test "a transport that closes during a retry's delay ends the attempt at the next try"
    with Transport = network([]) {
  start = exact_start()
  with Transport = Closing { at: start + 1500ms } {
    expect boot(config(fallbacks: ["alpha", "beta"])) fails :transport_closed
  }

  expect Clock.monotonic() - start == 2s
}

test "a closed transport stops the keeping, and the lease can be kept again"
    with Transport = only_alpha([:answer]) {
  start = exact_start()
  var lease = boot_lease()
  if each(true, false) {
    Transport.send.answer_next(:closed)
  } else {
    Transport.receive.answer_next(:closed)
  }

  expect keep_until(edit lease, start + 40s) == :transport_closed
  expect Clock.monotonic() == start + 31s and Transport.send.calls.size == 3
  expect lease.is_held() and lease.ends() == start + 61s

  // The renewal is overdue, so it starts at once.
  _ = tasks.sleep(9s)
  expect keep_until(edit lease, start + 50s) == :canceled
  expect lease.ends() == start + 100s
  expect Transport.send.calls.map(call => call.args.query.transaction.number) == [1, 1, 2, 3]
}

test "after a closed transport, a renewal starts from its first address and its first delay"
    with Transport = only_alpha([:drop]) {
  start = exact_start()
  var lease = boot_lease(config(Timing { tries: 1 }, ["beta", "gamma"]))
  with Transport = Hiccup { time: start + 35s, outcome: :closed } {
    expect lease.keep() fails :transport_closed
  }

  expect Clock.monotonic() == start + 35s
  expect renewals(Transport.sent) == to_at("all", [31]) + to_at("beta", [34])

  expect lease.keep() fails :ran_out
  expect Clock.monotonic() == start + 61s
  expect renewals(Transport.sent)[2..]
    == to_at("all", [35])
      + to_at("beta", [38])
      + to_at("gamma", [42])
      + to_at("all", [48])
      + to_at("beta", [58])
}

test "a transport that closes in a delay is reported at once" with Transport = only_alpha([:drop]) {
  start = exact_start()
  var lease = boot_lease()
  with Transport = Hiccup { time: start + 33_500ms, outcome: :closed } {
    expect lease.keep() fails :transport_closed
  }

  expect Clock.monotonic() == start + 33_500ms and lease.is_held()
}

test "the client doesn't listen past a try's expiry, even for a closed transport"
    with Transport = only_alpha([:drop]) {
  start = exact_start()
  var lease = boot_lease(config(Timing { first_delay: 20s }))
  with Transport = Hiccup { time: start + 45s, outcome: :closed } {
    expect lease.keep() fails :transport_closed
  }

  expect Clock.monotonic() == start + 53s
}

test "a closed transport is reported even if the lease has run out by then"
    with Transport = only_alpha([:drop]) {
  var lease = boot_lease()
  with Transport = Blocking { time: 60s, outcome: :closed } {
    expect lease.keep() fails :transport_closed
    expect lease.keep() fails :ran_out
  }
}
