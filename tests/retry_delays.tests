// With no spread, the delays before retries double up to the cap.

import netboot { SentQuery, Timing, Transport }
import ./lab {
  address, boot, boot_lease, config, exact_start, keep_until, network, only_alpha, renewals, server,
  to_at, use_exact_times,
}
import ./transports { FaultySender }

// The delays between discovers that got no offer within the default window.
fn delays(sent: [SentQuery]) -> List<Duration> {
  List.filled_by(sent.size - 1, at => sent[at + 1].time - sent[at].time - 1s)
}

test "delays double up to the cap, and don't start again at a fallback server"
    with Transport = network([]) {
  use_exact_times()
  expect boot(config(Timing { tries: 2, max_delay: 5s }, ["alpha", "beta"])) fails :gave_up(_)
  expect Transport.sent.map(each => each.to)
    == ["all", "all", "alpha", "alpha", "beta", "beta"].map(address)
  expect Transport.sent.map(each => each.query.transaction.number) == [1, 2, 3, 4, 5, 6]
  expect delays(Transport.sent) == [1s, 2s, 4s, 5s, 5s]

  // There's no delay after the last try.
  expect Clock.monotonic() - Transport.sent[5].time == 1s
}

test "the cap applies to the first delay too" with Transport = network([]) {
  use_exact_times()
  expect boot(config(Timing { first_delay: 1h, max_delay: 200ms })) fails :gave_up(_)
  expect delays(Transport.sent) == [200ms, 200ms]
}

test "a long attempt stays at the cap" with Transport = network([]) {
  use_exact_times()
  expect boot(config(Timing { tries: 200 })) fails :gave_up(_)
  expect delays(Transport.sent) == [1s, 2s, 4s, 8s, 16s] + List.filled(194, 30s)
}

test "delays keep growing under a cap of a minute" with Transport = network([]) {
  use_exact_times()
  expect boot(config(Timing { tries: 9, max_delay: 1m })) fails :gave_up(_)
  expect delays(Transport.sent) == [1s, 2s, 4s, 8s, 16s, 32s, 1m, 1m]
}

test "the delays that a server sees never shrink or pass the cap, at any scale"
    with Transport = network([]) {
  use_exact_times()
  cap = each(1ms, 45s, 1h, 1000h)
  expect boot(config(Timing {
    tries: 40,
    first_delay: each(1ms, 7s, 1h),
    max_delay: cap,
  })) fails :gave_up(_)

  seen = delays(Transport.sent)
  expect seen.is_sorted() and seen.last() == cap
}

test "delays start from the first in each renewal, whatever the boot's came to"
    with Transport = network([
      server("alpha", leases: [60], on_request: [:drop, :answer], on_renew: [
        :drop,
        :drop,
        :answer,
        :drop,
        :answer,
      ]),
    ]) {
  start = exact_start()
  var lease = boot_lease()
  expect lease.ends() == start + 65s
  expect keep_until(edit lease, start + 80s) == :canceled
  expect renewals(Transport.sent) == to_at("all", [35, 38, 42, 72, 75])
}

test "the delay doesn't start until a send that outlasts its transaction has ended"
    with Transport = only_alpha([:drop]) {
  start = exact_start()
  var lease = boot_lease()
  with Transport = FaultySender { kinds: [:renew(lease.offer)], fault: :blocking(12s), count: 1 } {
    expect lease.keep() fails :ran_out
  }

  expect renewals(Transport.sent) == to_at("all", [31, 44, 48, 54])
  expect Clock.monotonic() == start + 61s
}
