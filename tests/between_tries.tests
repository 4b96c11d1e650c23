// What comes in the delay between two tries of a renewal. Unless a test says otherwise, the lease
// is from 1s to 61s after `start`, and the first renewal is at 31s, in transaction 2.

import netboot { Reply, Timing, TransactionId, Transport }
import sim
import tasks
import ./lab {
  boot_lease, config, exact_start, keep_until, network, only_alpha, renewals, server, to_at,
  use_exact_times,
}
import ./transports { Blocking, Hiccup, Refusing }

test "a decline between two tries ends the lease when it comes"
    with Transport = only_alpha([:delay(2500ms)]) {
  start = exact_start()
  var lease = boot_lease()
  with Transport = Refusing { numbers: [2, 3, 4, 5, 6] } { expect lease.keep() fails :declined }
  expect Clock.monotonic() == start + 33_500ms and lease.ends() == start + 33_500ms

  lease.give_back()
  expect renewals(Transport.sent) == to_at("all", [31]) and Transport.sent.size == 3
}

test "a verdict is ignored once the next try has begun"
    with Transport = only_alpha([:delay(3500ms), :drop]) {
  start = exact_start()
  var lease = boot_lease()
  with Transport = Refusing { numbers: each([2], []) } { expect lease.keep() fails :ran_out }
  expect Clock.monotonic() == start + 61s
  expect renewals(Transport.sent) == to_at("all", [31, 34, 38, 44, 54])
}

test "in a long delay, a verdict counts until its transaction expires" {
  start = exact_start()
  (late, refused, reason, end, times): (
    Duration,
    List<Int>,
    netboot.KeepError,
    Duration,
    List<Int>,
  ) = each(
    (9500ms, [2], :declined, 40_500ms, [31]),
    (9500ms, [], :ran_out, 91s, [31, 61, 83]),
    (10_500ms, [2], :ran_out, 61s, [31, 53]),
    (10_500ms, [], :ran_out, 61s, [31, 53]),
  )

  with Transport = only_alpha([:delay(late), :drop]) {
    var lease = boot_lease(config(Timing { first_delay: 20s }))
    with Transport = Refusing { numbers: refused } {
      expect (lease.keep() catch e { e }) == reason
    }

    expect Clock.monotonic() == start + end and lease.ends() == start + end
    expect renewals(Transport.sent) == to_at("all", times)
  }
}

test "a server that always confirms between two tries keeps the lease going"
    with Transport = only_alpha([:delay(2500ms)]) {
  start = exact_start()
  var lease = boot_lease()
  expect keep_until(edit lease, start + 100s) == :canceled
  expect lease.is_held() and lease.ends() == start + 151s
  expect renewals(Transport.sent) == to_at("all", [31, 61, 91])
}

test "a confirmation between two tries can shorten the lease"
    with Transport =
      network([server("alpha", leases: [3600, 10], on_renew: [:delay(2500ms), :drop])]) {
  start = exact_start()
  var lease = boot_lease()
  expect lease.keep() fails :ran_out
  expect Clock.monotonic() == start + 1811s
  expect renewals(Transport.sent) == to_at("all", [1801, 1806, 1809])
}

test "other messages and failed calls in a delay don't move the next try"
    with Transport = only_alpha([:drop]) {
  start = exact_start()
  var lease = boot_lease()
  transaction = TransactionId { attempt: "other", number: 2 }
  Transport.inject(Reply { transaction, kind: :decline, offer: lease.offer }, 32_500ms)
  with Transport = Hiccup { time: start + 33_500ms, outcome: each(:unreadable, :malformed) } {
    expect lease.keep() fails :ran_out
  }

  expect Clock.monotonic() == start + 61s
  expect renewals(Transport.sent) == to_at("all", [31, 34, 38, 44, 54])
}

test "a decline counts after a failed call, in the wait or in the delay" {
  start = exact_start()
  with Transport = only_alpha([:delay(2500ms)]) {
    var lease = boot_lease()
    with Transport = Refusing { numbers: [2] } {
      with Transport = Hiccup { time: start + each(32_750ms, 33_250ms), outcome: :malformed } {
        expect keep_until(edit lease, start + 100s) == :declined
      }
    }

    expect Clock.monotonic() == start + 33_500ms
  }
}

test "a transport that closes in a delay is reported at once" with Transport = only_alpha([:drop]) {
  start = exact_start()
  var lease = boot_lease()
  with Transport = Hiccup { time: start + 33_500ms, outcome: :closed } {
    expect lease.keep() fails :transport_closed
  }

  expect Clock.monotonic() == start + 33_500ms and lease.is_held()
}

test "a verdict counts even if other work held up the client until the next try was due"
    with Transport = only_alpha([:delay(2500ms), :drop]) {
  start = exact_start()
  var lease = boot_lease()
  with Transport = Refusing { numbers: [2] } {
    expect tasks.cancel_when(
      () => lease.keep(),
      () => {
        _ = tasks.sleep(32_250ms)
        sim.block_core(3s)
        _ = tasks.sleep(1h)
      },
    ) fails :declined
  }

  expect lease.ends() == start + 36_250ms and renewals(Transport.sent) == to_at("all", [31])
}

test "if every receive fails at once, the tries are just their delays apart"
    with Transport = only_alpha([:answer]) {
  start = exact_start()
  var lease = boot_lease()
  with Transport = Blocking { time: 0s, outcome: :malformed } { expect lease.keep() fails :ran_out }
  expect Clock.monotonic() == start + 61s
  expect renewals(Transport.sent) == to_at("all", [31, 32, 34, 38, 46])
}

test "the client doesn't listen past a try's expiry, even for a closed transport"
    with Transport = only_alpha([:drop]) {
  start = exact_start()
  var lease = boot_lease(config(Timing { first_delay: 20s }))
  with Transport = Hiccup { time: start + 45s, outcome: :closed } {
    expect lease.keep() fails :transport_closed
  }

  expect Clock.monotonic() == start + 53s
}

test "a flood that never lets up holds a retry back by a millisecond at most"
    with Transport = only_alpha([:drop]) {
  use_exact_times()
  var lease = boot_lease()
  with Transport = Blocking { time: 1ms, outcome: :unreadable } {
    expect lease.keep() fails :ran_out
  }

  // The fourth try expires as the fifth falls due, so nothing more is read for it.
  expect renewals(Transport.sent).map(each => each.1)
    == [31s, 34_001ms, 38_002ms, 44_003ms, 54_003ms]
}

test "a closed transport is reported even if the lease has run out by then"
    with Transport = only_alpha([:drop]) {
  var lease = boot_lease()
  with Transport = Blocking { time: 60s, outcome: :closed } {
    expect lease.keep() fails :transport_closed
    expect lease.keep() fails :ran_out
  }
}

test "a failed receive in a delay doesn't hold up a decline that comes just after it"
    with Transport = only_alpha([:delay(2500ms)]) {
  start = exact_start()
  var lease = boot_lease()
  with Transport = Refusing { numbers: [2] } {
    with Transport = Hiccup { time: start + 33_498ms, outcome: :malformed } {
      expect lease.keep() fails :declined
    }
  }

  expect Clock.monotonic() == start + 33_500ms
}

test "after a closed transport, a renewal starts from its first address and its first delay"
    with Transport = only_alpha([:drop]) {
  start = exact_start()
  var lease = boot_lease(config(Timing { tries: 1 }, ["beta", "gamma"]))
  with Transport = Hiccup { time: start + 35s, outcome: :closed } {
    expect lease.keep() fails :transport_closed
  }

  expect Clock.monotonic() == start + 35s
  expect renewals(Transport.sent) == to_at("all", [31]) + to_at("beta", [34])

  expect lease.keep() fails :ran_out
  expect Clock.monotonic() == start + 61s
  expect renewals(Transport.sent)[2..]
    == to_at("all", [35])
      + to_at("beta", [38])
      + to_at("gamma", [42])
      + to_at("all", [48])
      + to_at("beta", [58])
}
