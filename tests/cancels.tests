// A cancel or a deadline stops a boot or a keeping at once. Keeping the lease again carries on its
// renewal, and a canceled task can still give the lease back.

import netboot { Timing, Transport }
import sim
import tasks
import ./lab {
  Turn, boot, boot_lease, config, exact_start, keep_in_turns, keep_until, network, only_alpha,
  releases, renewals, server, servers_asked, to_at, use_exact_times,
}
import ./transports { FaultySender }

test "the caller's deadline ends the attempt" with Transport = network([server("alpha")]) {
  start = Clock.monotonic()
  expect tasks.limit_waits(500ms, () => boot()) fails :canceled
  expect Clock.monotonic() - start == 500ms
  expect servers_asked(Transport.sent).is_empty()
}

test "the caller's deadline cuts a delay short" with Transport = network([]) {
  expect tasks.limit_waits(1500ms, () => boot()) fails :canceled
  expect Transport.sent.size == 1
}

test "a cancel ends the attempt at once, whatever it's waiting for"
    with Transport = network([server("alpha", on_request: [:drop])]) {
  start = exact_start()

  // Each try is a window of 1s and a wait of 2s, and there's a delay of 1s between the two.
  cancel_time = 250ms + 500ms * each(0..14)
  expect tasks.cancel_when(
    () => boot(config(Timing { tries: 2 })),
    () => { _ = tasks.sleep(cancel_time) },
  ) fails :canceled
  expect Clock.monotonic() - start == cancel_time
  expect Transport.sent.all(each => each.time - start < cancel_time)
}

test "a cancel that interrupts the policy on the last try isn't reported as giving up"
    with Transport = network([server("alpha")]) {
  expect tasks.limit_waits(1500ms, () => netboot.boot(config(Timing { tries: 1 }), _ => {
    if tasks.sleep(1s) == :woke { 0 } else { none }
  })) fails :canceled
}

test "a boot that's canceled while its confirmation is on the way sends nothing more"
    with Transport = network([server("alpha", leases: [60], on_request: [:delay(1s)])]) {
  start = exact_start()
  expect tasks.cancel_when(() => boot(), () => { _ = tasks.sleep(1500ms) }) fails :canceled
  expect Clock.monotonic() == start + 1500ms

  _ = tasks.sleep(1m)
  expect Transport.sent.map(each => each.time - start) == [0s, 1s]
}

test "a cancel stops the keeping at once, whatever it's waiting for"
    with Transport = only_alpha([:drop]) {
  start = exact_start()
  var lease = boot_lease()
  cancel_time = start + each(20s, 32s, 33_500ms, 60_999ms)
  expect keep_until(edit lease, cancel_time) == :canceled
  expect Clock.monotonic() == cancel_time
  expect lease.is_held() and lease.ends() == start + 61s
}

test "a cancel that's noticed after the lease's end is reported as the lease running out"
    with Transport = only_alpha([:drop]) {
  use_exact_times()
  var lease = boot_lease()
  expect tasks.cancel_when(
    () => lease.keep(),
    () => {
      _ = tasks.sleep(each(1s, 31s, 32_500ms, 55s))
      sim.block_core(60s)
    },
  ) fails :ran_out
}

test "a keeping that's canceled from the start doesn't use up a try"
    with Transport = only_alpha([:drop]) {
  use_exact_times()
  var lease = boot_lease()
  _ = tasks.sleep(30s)
  for _ in 0..3 {
    expect tasks.limit_waits(0s, () => lease.keep()) fails :canceled
  }

  expect lease.keep() fails :ran_out
  expect renewals(Transport.sent) == to_at("all", [31, 34, 38, 44, 54])
}

test "a send that a cancel interrupts is a try, since it may have gone out"
    with Transport = only_alpha([:drop]) {
  start = exact_start()
  var lease = boot_lease()
  with Transport = FaultySender { kinds: [:renew(lease.offer)], fault: :slow(5s) } {
    expect keep_in_turns(edit lease, [Turn { length: 2s }], start + 100s) == :ran_out
  }

  expect renewals(Transport.sent) == to_at("all", [31, 36, 41, 49])
}

test "a lease that's kept for each short job is renewed by one query each time"
    with Transport = only_alpha([:delay(50ms)]) {
  start = exact_start()
  var lease = boot_lease()
  expect keep_in_turns(edit lease, [Turn { length: 20ms }], start + 100s) == :canceled
  expect lease.is_held() and lease.ends() == start + 151s
  expect renewals(Transport.sent) == to_at("all", [31, 61, 91])
}

test "a lease that's kept for each short job has its usual retries"
    with Transport = only_alpha([:drop]) {
  start = exact_start()
  var lease = boot_lease()
  expect keep_in_turns(edit lease, [Turn { length: 20ms }], start + 100s) == :ran_out
  expect Clock.monotonic() == start + 61s
  expect renewals(Transport.sent) == to_at("all", [31, 34, 38, 44, 54])
}

test "time between keepings counts, and an overdue try goes out at once" {
  start = exact_start()
  (gap, times): (Duration, List<Int>) =
    each((13s, [31, 45, 49, 55]), (4s, [31, 36, 40, 46, 56]), (1500ms, [31, 34, 38, 44, 54]))
  with Transport = only_alpha([:drop]) {
    var lease = boot_lease()
    expect keep_until(edit lease, start + 32s) == :canceled
    _ = tasks.sleep(gap)
    expect lease.keep() fails :ran_out
    expect renewals(Transport.sent) == to_at("all", times)
  }
}

test "the addresses go on in their order from one keeping to the next"
    with Transport =
      network([server("alpha", leases: [600], on_renew: [:drop, :drop, :drop, :answer])]) {
  start = exact_start()
  var lease = boot_lease(config(fallbacks: ["alpha"]))
  expect keep_in_turns(edit lease, [Turn { length: 700ms }], start + 400s) == :canceled
  expect renewals(Transport.sent) == to_at("all", [301, 304, 308]) + to_at("alpha", [314])
  expect lease.ends() == start + 914s
}

test "a task that has been canceled can still give its lease back"
    with Transport = only_alpha([:answer]) {
  var lease = boot_lease()
  tasks.limit_waits(5s, () => {
    expect lease.keep() fails :canceled
    expect lease.give_back() succeeds
  })

  expect releases(Transport.sent).size == 1
}

test "a stuck release holds up a canceled task for five seconds"
    with Transport = only_alpha([:answer]) {
  use_exact_times()
  var lease = boot_lease()
  booted = Clock.monotonic()
  with Transport = FaultySender { kinds: [:release(lease.offer)], fault: :slow(forever) } {
    expect tasks.limit_waits(1s, () => lease.give_back()) fails :send_failed
  }

  expect Clock.monotonic() - booted == 6s
}
