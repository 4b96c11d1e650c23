// A lease is renewed halfway through, and each confirmation replaces it.

import netboot { Query, Transport }
import ../samples { offer_from }
import ./lab {
  address, boot_lease, exact_start, keep_until, network, only_alpha, renewals, server, to_at,
  use_exact_times,
}
import ./transports { FaultySender }

test "a lease is renewed halfway through, again and again"
    with Transport = network([server("alpha", leases: [60], on_request: [:delay(1500ms)])]) {
  start = exact_start()
  var lease = boot_lease()
  expect lease.ends() == start + 61s

  expect keep_until(edit lease, start + 70s) == :canceled
  expect Clock.monotonic() == start + 70s
  expect lease.is_held() and lease.ends() == start + 121s
  expect renewals(Transport.sent) == to_at("all", [31, 61])

  attempt = Transport.sent[0].query.transaction.attempt
  expect Transport.sent[2..].map(each => each.query) == [2, 3][..].map(number => Query {
    transaction: netboot.TransactionId { attempt, number },
    client: "node-7",
    kind: :renew(offer_from("alpha")),
  })
}

test "a confirmation replaces the lease, even with a shorter or an endless one"
    with Transport = network([server("alpha", leases: [60, 10, none])]) {
  start = exact_start()
  var lease = boot_lease()
  expect keep_until(edit lease, start + 500s) == :canceled
  expect lease.is_held() and lease.ends() is none
  expect renewals(Transport.sent) == to_at("all", [31, 36])
}

test "a renewed lease runs from before a slow send" with Transport = only_alpha([:answer]) {
  start = exact_start()
  var lease = boot_lease()
  with Transport = FaultySender { kinds: [:renew(lease.offer)], fault: :slow(5s) } {
    expect keep_until(edit lease, start + 40s) == :canceled
  }

  expect lease.ends() == start + 91s
}

test "keeping an endless lease just waits"
    with Transport = network([server("alpha", leases: [none])]) {
  start = exact_start()
  var lease = boot_lease()
  expect Clock.monotonic() == start + 1s
  calls = Transport.receive.calls.size
  expect keep_until(edit lease, start + 500s) == :canceled
  expect Clock.monotonic() == start + 500s and lease.is_held()
  expect Transport.sent.size == 2 and Transport.receive.calls.size == calls
}

test "the longest lease is renewed halfway through too"
    with Transport = network([server("alpha", leases: [4_294_967_295], on_renew: [:decline])]) {
  use_exact_times()
  var lease = boot_lease()
  expect lease.keep() fails :declined
  expect renewals(Transport.sent) == [(address("all"), 1s + 2_147_483_647_500ms)]
}
