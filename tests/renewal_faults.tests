// Renewals that meet late and stray replies, a faulty transport or a cancel. Unless a test says
// otherwise, the lease is from 1s to 61s after `start`, and the first renewal is at 31s.

import netboot { KeepError, Timing, Transport }
import tasks
import ./lab {
  address, boot_lease, config, exact_start, keep_until, network, only_alpha, renewals, server,
  to_at, use_exact_times,
}
import ./transports { FaultySender }

test "a renewal whose new lease has ended when it's read is a decline"
    with Transport = network([server("alpha", leases: [60, 1], on_renew: [:delay(1s)])]) {
  start = exact_start()
  var lease = boot_lease()
  expect lease.keep() fails :declined
  expect Clock.monotonic() == start + 32s and not lease.is_held()
}

test "a renewed lease runs from before a slow send" with Transport = only_alpha([:answer]) {
  start = exact_start()
  var lease = boot_lease()
  with Transport = FaultySender { kinds: [:renew(lease.offer)], fault: :slow(5s) } {
    expect keep_until(edit lease, start + 40s) == :canceled
  }

  expect lease.ends() == start + 91s
}

test "delays start from the first in each renewal, whatever the boot's came to"
    with Transport = network([
      server("alpha", leases: [60], on_request: [:drop, :answer], on_renew: [
        :drop,
        :drop,
        :answer,
        :drop,
        :answer,
      ]),
    ]) {
  start = exact_start()
  var lease = boot_lease()
  expect lease.ends() == start + 65s
  expect keep_until(edit lease, start + 80s) == :canceled
  expect renewals(Transport.sent) == to_at("all", [35, 38, 42, 72, 75])
}

test "an address that's listed twice gets one turn in each round"
    with Transport = only_alpha([:drop]) {
  use_exact_times()
  var lease = boot_lease(config(Timing { tries: 1 }, ["beta", "all", "beta"]))
  expect lease.keep() fails :ran_out
  expect renewals(Transport.sent).map(each => each.0)
    == ["all", "beta", "all", "beta", "all"].map(address)
}

test "a lease that ran out before it was kept sends nothing"
    with Transport = only_alpha([:answer]) {
  use_exact_times()
  var lease = boot_lease()
  _ = tasks.sleep(60s)
  expect lease.keep() fails :ran_out
  expect Transport.sent.size == 2
}

test "each reason has a message" {
  expect KeepError.all.map(reason => "{reason}").join("; ")
    == "the lease was declined; the lease ran out; the lease was given back; "
      + "keeping the lease was canceled; the transport was closed"
  expect netboot.GiveBackError.all.map(reason => "{reason}").join("; ")
    == "the release may not have been sent; the transport was closed"
}

test "the delay doesn't start until a send that outlasts its transaction has ended"
    with Transport = only_alpha([:drop]) {
  start = exact_start()
  var lease = boot_lease()
  with Transport = FaultySender { kinds: [:renew(lease.offer)], fault: :blocking(12s), count: 1 } {
    expect lease.keep() fails :ran_out
  }

  expect renewals(Transport.sent) == to_at("all", [31, 44, 48, 54])
  expect Clock.monotonic() == start + 61s
}
