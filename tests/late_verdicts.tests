// A confirmation or a decline that comes after its wait counts until its transaction expires, the
// next try begins or the lease is over.

import netboot { Timing, Transport }
import sim
import tasks
import ../samples { offer_from }
import ./lab {
  boot, boot_lease, config, exact_start, keep_until, network, only_alpha, renewals, server, to_at,
}
import ./transports { HoldingBack, Overrunning, Refusing }

test "a confirmation that the transport hands over after the wait counts until the expiry"
    with Transport = network([server("alpha", on_request: [:delay(5s)])]) {
  // The window's last receive returns at 6s, and the confirmation comes at 11s.
  with Transport = Overrunning { time: 6s } {
    expect boot(config(Timing { tries: 1, lifetime: 20s })) == offer_from("alpha")
  }
}

test "a decline that a slow transport hands over after the wait stays a decline"
    with Transport = only_alpha([:decline, :answer]) {
  start = exact_start()
  var lease = boot_lease()
  with Transport = HoldingBack { kind: :decline, time: 3s } {
    expect keep_until(edit lease, start + 100s) == :declined
  }

  expect lease.ends() == start + 34s
}

test "a confirmation that's held back counts until its transaction expires or the lease ends" {
  start = exact_start()
  (lifetime, time, is_renewed) =
    each((10s, 9999ms, true), (10s, 10s, false), (1h, 29_999ms, true), (1h, 30s, false))
  with Transport = network([server("alpha", leases: [60, 600], on_renew: [:answer, :drop])]) {
    var lease = boot_lease(config(Timing { lifetime }))
    with Transport = HoldingBack { kind: :confirm, time } {
      expect keep_until(edit lease, start + 100s) == if is_renewed { :canceled } else { :ran_out }
    }

    expect lease.is_held() == is_renewed
    expect lease.ends() == start + if is_renewed { 631s } else { 61s }
  }
}

test "a decline between two tries ends the lease when it comes"
    with Transport = only_alpha([:delay(2500ms)]) {
  start = exact_start()
  var lease = boot_lease()
  with Transport = Refusing { numbers: [2, 3, 4, 5, 6] } { expect lease.keep() fails :declined }
  expect Clock.monotonic() == start + 33_500ms and lease.ends() == start + 33_500ms

  lease.give_back()
  expect renewals(Transport.sent) == to_at("all", [31]) and Transport.sent.size == 3
}

test "a server that always confirms between two tries keeps the lease going"
    with Transport = only_alpha([:delay(2500ms)]) {
  start = exact_start()
  var lease = boot_lease()
  expect keep_until(edit lease, start + 100s) == :canceled
  expect lease.is_held() and lease.ends() == start + 151s
  expect renewals(Transport.sent) == to_at("all", [31, 61, 91])
}

test "a confirmation between two tries can shorten the lease"
    with Transport =
      network([server("alpha", leases: [3600, 10], on_renew: [:delay(2500ms), :drop])]) {
  start = exact_start()
  var lease = boot_lease()
  expect lease.keep() fails :ran_out
  expect Clock.monotonic() == start + 1811s
  expect renewals(Transport.sent) == to_at("all", [1801, 1806, 1809])
}

test "a verdict is ignored once the next try has begun"
    with Transport = only_alpha([:delay(3500ms), :drop]) {
  start = exact_start()
  var lease = boot_lease()
  with Transport = Refusing { numbers: each([2], []) } { expect lease.keep() fails :ran_out }
  expect Clock.monotonic() == start + 61s
  expect renewals(Transport.sent) == to_at("all", [31, 34, 38, 44, 54])
}

test "in a long delay, a verdict counts until its transaction expires" {
  start = exact_start()
  (late, refused, reason, end, times): (
    Duration,
    List<Int>,
    netboot.KeepError,
    Duration,
    List<Int>,
  ) = each(
    (9500ms, [2], :declined, 40_500ms, [31]),
    (9500ms, [], :ran_out, 91s, [31, 61, 83]),
    (10_500ms, [2], :ran_out, 61s, [31, 53]),
    (10_500ms, [], :ran_out, 61s, [31, 53]),
  )

  with Transport = only_alpha([:delay(late), :drop]) {
    var lease = boot_lease(config(Timing { first_delay: 20s }))
    with Transport = Refusing { numbers: refused } {
      expect (lease.keep() catch e { e }) == reason
    }

    expect Clock.monotonic() == start + end and lease.ends() == start + end
    expect renewals(Transport.sent) == to_at("all", times)
  }
}

test "a verdict counts even if other work held up the client until the next try was due"
    with Transport = only_alpha([:delay(2500ms), :drop]) {
  start = exact_start()
  var lease = boot_lease()
  with Transport = Refusing { numbers: [2] } {
    expect tasks.cancel_when(
      () => lease.keep(),
      () => {
        _ = tasks.sleep(32_250ms)
        sim.block_core(3s)
        _ = tasks.sleep(1h)
      },
    ) fails :declined
  }

  expect lease.ends() == start + 36_250ms and renewals(Transport.sent) == to_at("all", [31])
}

test "a confirmation that came between keepings counts until its transaction expires" {
  start = exact_start()
  (again, times): (Int, List<Int>) = each((33, [31]), (34, [31]), (40, [31]), (41, [31, 41]))
  with Transport = only_alpha([:delay(1500ms), :answer]) {
    var lease = boot_lease()
    expect keep_until(edit lease, start + 32s) == :canceled
    _ = tasks.sleep(1s * again - 32s)
    expect keep_until(edit lease, start + 50s) == :canceled
    expect renewals(Transport.sent) == to_at("all", times)
    expect lease.ends() == start + 1s * times[times.size - 1] + 60s
  }
}

test "a decline that came between keepings ends the lease when it's kept again"
    with Transport = only_alpha([:delay(1500ms), :answer]) {
  start = exact_start()
  var lease = boot_lease()
  expect keep_until(edit lease, start + 32s) == :canceled
  _ = tasks.sleep(4s)
  with Transport = Refusing { numbers: [2] } {
    expect keep_until(edit lease, start + 50s) == :declined
  }

  expect lease.ends() == start + 36s and Transport.sent.size == 3
}

test "a confirmation that comes after the lease's end doesn't bring it back"
    with Transport = network([server("alpha", leases: [2], on_renew: [:delay(1500ms)])]) {
  start = exact_start()
  var lease = boot_lease()
  expect lease.keep() fails :ran_out
  expect Clock.monotonic() == start + 3s

  _ = tasks.sleep(1s)
  expect not lease.is_held()
  expect lease.keep() fails :ran_out
  expect Clock.monotonic() == start + 4s
  expect renewals(Transport.sent) == to_at("all", [2])
}

test "a confirmation doesn't bring back a lease that was given back during its renewal"
    with Transport = only_alpha([:delay(1500ms)]) {
  start = exact_start()
  var lease = boot_lease()
  expect keep_until(edit lease, start + 32s) == :canceled
  lease.give_back()
  expect keep_until(edit lease, start + 50s) == :given_back
  expect Clock.monotonic() == start + 32s and lease.ends() == start + 32s
}
