// What comes in the delay between two tries of a renewal. Unless a test says otherwise, the lease
// is from 1s to 61s after `start`, and the first renewal is at 31s, in transaction 2.

import netboot { Reply, Timing, TransactionId, Transport }
import ./lab { boot_lease, config, exact_start, keep_until, only_alpha, renewals, to_at }
import ./transports { Blocking, Hiccup, Refusing }

test "other messages and failed calls in a delay don't move the next try"
    with Transport = only_alpha([:drop]) {
  start = exact_start()
  var lease = boot_lease()
  transaction = TransactionId { attempt: "other", number: 2 }
  Transport.inject(Reply { transaction, kind: :decline, offer: lease.offer }, 32_500ms)
  with Transport = Hiccup { time: start + 33_500ms, outcome: each(:unreadable, :malformed) } {
    expect lease.keep() fails :ran_out
  }

  expect Clock.monotonic() == start + 61s
  expect renewals(Transport.sent) == to_at("all", [31, 34, 38, 44, 54])
}

test "a decline counts after a failed call, in the wait or in the delay" {
  start = exact_start()
  with Transport = only_alpha([:delay(2500ms)]) {
    var lease = boot_lease()
    with Transport = Refusing { numbers: [2] } {
      with Transport = Hiccup { time: start + each(32_750ms, 33_250ms), outcome: :malformed } {
        expect keep_until(edit lease, start + 100s) == :declined
      }
    }

    expect Clock.monotonic() == start + 33_500ms
  }
}

test "a transport that closes in a delay is reported at once" with Transport = only_alpha([:drop]) {
  start = exact_start()
  var lease = boot_lease()
  with Transport = Hiccup { time: start + 33_500ms, outcome: :closed } {
    expect lease.keep() fails :transport_closed
  }

  expect Clock.monotonic() == start + 33_500ms and lease.is_held()
}

test "if every receive fails at once, the tries are just their delays apart"
    with Transport = only_alpha([:answer]) {
  start = exact_start()
  var lease = boot_lease()
  with Transport = Blocking { time: 0s, outcome: :malformed } { expect lease.keep() fails :ran_out }
  expect Clock.monotonic() == start + 61s
  expect renewals(Transport.sent) == to_at("all", [31, 32, 34, 38, 46])
}

test "the client doesn't listen past a try's expiry, even for a closed transport"
    with Transport = only_alpha([:drop]) {
  start = exact_start()
  var lease = boot_lease(config(Timing { first_delay: 20s }))
  with Transport = Hiccup { time: start + 45s, outcome: :closed } {
    expect lease.keep() fails :transport_closed
  }

  expect Clock.monotonic() == start + 53s
}

test "a closed transport is reported even if the lease has run out by then"
    with Transport = only_alpha([:drop]) {
  var lease = boot_lease()
  with Transport = Blocking { time: 60s, outcome: :closed } {
    expect lease.keep() fails :transport_closed
    expect lease.keep() fails :ran_out
  }
}

test "a failed receive in a delay doesn't hold up a decline that comes just after it"
    with Transport = only_alpha([:delay(2500ms)]) {
  start = exact_start()
  var lease = boot_lease()
  with Transport = Refusing { numbers: [2] } {
    with Transport = Hiccup { time: start + 33_498ms, outcome: :malformed } {
      expect lease.keep() fails :declined
    }
  }

  expect Clock.monotonic() == start + 33_500ms
}

test "after a closed transport, a renewal starts from its first address and its first delay"
    with Transport = only_alpha([:drop]) {
  start = exact_start()
  var lease = boot_lease(config(Timing { tries: 1 }, ["beta", "gamma"]))
  with Transport = Hiccup { time: start + 35s, outcome: :closed } {
    expect lease.keep() fails :transport_closed
  }

  expect Clock.monotonic() == start + 35s
  expect renewals(Transport.sent) == to_at("all", [31]) + to_at("beta", [34])

  expect lease.keep() fails :ran_out
  expect Clock.monotonic() == start + 61s
  expect renewals(Transport.sent)[2..]
    == to_at("all", [35])
      + to_at("beta", [38])
      + to_at("gamma", [42])
      + to_at("all", [48])
      + to_at("beta", [58])
}
