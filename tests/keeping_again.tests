// Keeping a lease again after a cancel. Unless a test says otherwise, the lease is from 1s to 61s
// after `start`, and the first renewal is at 31s, in transaction 2.

import netboot { Transport }
import tasks
import ./lab {
  Turn, boot_lease, config, exact_start, keep_in_turns, keep_until, network, only_alpha, renewals,
  server, to_at, use_exact_times,
}
import ./transports { FaultySender, Refusing }

test "a lease that's kept for each short job is renewed by one query each time"
    with Transport = only_alpha([:delay(50ms)]) {
  start = exact_start()
  var lease = boot_lease()
  expect keep_in_turns(edit lease, [Turn { length: 20ms }], start + 100s) == :canceled
  expect lease.is_held() and lease.ends() == start + 151s
  expect renewals(Transport.sent) == to_at("all", [31, 61, 91])
}

test "a lease that's kept for each short job has its usual retries"
    with Transport = only_alpha([:drop]) {
  start = exact_start()
  var lease = boot_lease()
  expect keep_in_turns(edit lease, [Turn { length: 20ms }], start + 100s) == :ran_out
  expect Clock.monotonic() == start + 61s
  expect renewals(Transport.sent) == to_at("all", [31, 34, 38, 44, 54])
}

test "time between keepings counts, and an overdue try goes out at once" {
  start = exact_start()
  (gap, times): (Duration, List<Int>) =
    each((13s, [31, 45, 49, 55]), (4s, [31, 36, 40, 46, 56]), (1500ms, [31, 34, 38, 44, 54]))
  with Transport = only_alpha([:drop]) {
    var lease = boot_lease()
    expect keep_until(edit lease, start + 32s) == :canceled
    _ = tasks.sleep(gap)
    expect lease.keep() fails :ran_out
    expect renewals(Transport.sent) == to_at("all", times)
  }
}

test "the addresses go on in their order from one keeping to the next"
    with Transport =
      network([server("alpha", leases: [600], on_renew: [:drop, :drop, :drop, :answer])]) {
  start = exact_start()
  var lease = boot_lease(config(fallbacks: ["alpha"]))
  expect keep_in_turns(edit lease, [Turn { length: 700ms }], start + 400s) == :canceled
  expect renewals(Transport.sent) == to_at("all", [301, 304, 308]) + to_at("alpha", [314])
  expect lease.ends() == start + 914s
}

test "a confirmation that came between keepings counts until its transaction expires" {
  start = exact_start()
  (again, times): (Int, List<Int>) = each((33, [31]), (34, [31]), (40, [31]), (41, [31, 41]))
  with Transport = only_alpha([:delay(1500ms), :answer]) {
    var lease = boot_lease()
    expect keep_until(edit lease, start + 32s) == :canceled
    _ = tasks.sleep(1s * again - 32s)
    expect keep_until(edit lease, start + 50s) == :canceled
    expect renewals(Transport.sent) == to_at("all", times)
    expect lease.ends() == start + 1s * times[times.size - 1] + 60s
  }
}

test "a decline that came between keepings ends the lease when it's kept again"
    with Transport = only_alpha([:delay(1500ms), :answer]) {
  start = exact_start()
  var lease = boot_lease()
  expect keep_until(edit lease, start + 32s) == :canceled
  _ = tasks.sleep(4s)
  with Transport = Refusing { numbers: [2] } {
    expect keep_until(edit lease, start + 50s) == :declined
  }

  expect lease.ends() == start + 36s and Transport.sent.size == 3
}

test "a confirmation doesn't bring back a lease that was given back during its renewal"
    with Transport = only_alpha([:delay(1500ms)]) {
  start = exact_start()
  var lease = boot_lease()
  expect keep_until(edit lease, start + 32s) == :canceled
  lease.give_back()
  expect keep_until(edit lease, start + 50s) == :given_back
  expect Clock.monotonic() == start + 32s and lease.ends() == start + 32s
}

test "a send that a cancel interrupts is a try, since it may have gone out"
    with Transport = only_alpha([:drop]) {
  start = exact_start()
  var lease = boot_lease()
  with Transport = FaultySender { kinds: [:renew(lease.offer)], fault: :slow(5s) } {
    expect keep_in_turns(edit lease, [Turn { length: 2s }], start + 100s) == :ran_out
  }

  expect renewals(Transport.sent) == to_at("all", [31, 36, 41, 49])
}

test "a keeping that's canceled from the start doesn't use up a try"
    with Transport = only_alpha([:drop]) {
  use_exact_times()
  var lease = boot_lease()
  _ = tasks.sleep(30s)
  for _ in 0..3 {
    expect tasks.limit_waits(0s, () => lease.keep()) fails :canceled
  }

  expect lease.keep() fails :ran_out
  expect renewals(Transport.sent) == to_at("all", [31, 34, 38, 44, 54])
}
