// Keeping a lease again after a cancel. Unless a test says otherwise, the lease is from 1s to 61s
// after `start`, and the first renewal is at 31s, in transaction 2.

import netboot { Transport }
import tasks
import ./lab { boot_lease, exact_start, keep_until, only_alpha, renewals, to_at }
import ./transports { Refusing }

test "a confirmation that came between keepings counts until its transaction expires" {
  start = exact_start()
  (again, times): (Int, List<Int>) = each((33, [31]), (34, [31]), (40, [31]), (41, [31, 41]))
  with Transport = only_alpha([:delay(1500ms), :answer]) {
    var lease = boot_lease()
    expect keep_until(edit lease, start + 32s) == :canceled
    _ = tasks.sleep(1s * again - 32s)
    expect keep_until(edit lease, start + 50s) == :canceled
    expect renewals(Transport.sent) == to_at("all", times)
    expect lease.ends() == start + 1s * times[times.size - 1] + 60s
  }
}

test "a decline that came between keepings ends the lease when it's kept again"
    with Transport = only_alpha([:delay(1500ms), :answer]) {
  start = exact_start()
  var lease = boot_lease()
  expect keep_until(edit lease, start + 32s) == :canceled
  _ = tasks.sleep(4s)
  with Transport = Refusing { numbers: [2] } {
    expect keep_until(edit lease, start + 50s) == :declined
  }

  expect lease.ends() == start + 36s and Transport.sent.size == 3
}

test "a confirmation doesn't bring back a lease that was given back during its renewal"
    with Transport = only_alpha([:delay(1500ms)]) {
  start = exact_start()
  var lease = boot_lease()
  expect keep_until(edit lease, start + 32s) == :canceled
  lease.give_back()
  expect keep_until(edit lease, start + 50s) == :given_back
  expect Clock.monotonic() == start + 32s and lease.ends() == start + 32s
}
