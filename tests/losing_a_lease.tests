// A lease is lost when a renewal is declined, or when it runs out.

import netboot { Transport }
import tasks
import ./lab {
  boot_lease, exact_start, network, only_alpha, renewals, server, to_at, use_exact_times,
}

test "a decline ends the lease at once" with Transport = only_alpha([:decline, :answer]) {
  start = exact_start()
  var lease = boot_lease()
  expect lease.keep() fails :declined
  expect Clock.monotonic() == start + 31s
  expect not lease.is_held() and lease.ends() == start + 31s

  expect lease.keep() fails :declined
  expect Clock.monotonic() == start + 31s
  expect renewals(Transport.sent) == to_at("all", [31]) and Transport.sent.size == 3
}

test "a renewal whose new lease has ended when it's read is a decline"
    with Transport = network([server("alpha", leases: [60, 1], on_renew: [:delay(1s)])]) {
  start = exact_start()
  var lease = boot_lease()
  expect lease.keep() fails :declined
  expect Clock.monotonic() == start + 32s and not lease.is_held()
}

test "a lease runs out if every confirmation of a renewal is lost, or comes at its expiry" {
  start = exact_start()
  with Transport = only_alpha([each(:drop, :delay(10s))]) {
    var lease = boot_lease()
    expect lease.keep() fails :ran_out
    expect Clock.monotonic() == start + 61s
    expect not lease.is_held() and lease.ends() == start + 61s
    expect renewals(Transport.sent) == to_at("all", [31, 34, 38, 44, 54])
  }
}

test "a lease that ran out before it was kept sends nothing"
    with Transport = only_alpha([:answer]) {
  use_exact_times()
  var lease = boot_lease()
  _ = tasks.sleep(60s)
  expect lease.keep() fails :ran_out
  expect Transport.sent.size == 2
}
