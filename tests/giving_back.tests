// Giving a lease back. Each boot sends its first query at `start`.

import json
import netboot { Query, Reply, SentQuery, Timing, TransactionId, Transport }
import tasks
import ../samples { offer_from }
import ./lab {
  address, boot_lease, config, exact_start, keep_until, network, only_alpha, releases, renewals,
  server, to_at, use_exact_times,
}
import ./transports { FaultySender }

test "a lease is given back by one release, and is then over"
    with Transport = network([server("alpha", leases: [60], on_request: [:delay(1500ms)])]) {
  start = exact_start()
  var lease = boot_lease()
  expect keep_until(edit lease, start + 70s) == :canceled

  lease.give_back()
  expect not lease.is_held() and lease.ends() == start + 70s
  lease.give_back()
  expect lease.keep() fails :given_back
  expect Clock.monotonic() == start + 70s

  transaction = TransactionId { ..Transport.sent[0].query.transaction, number: 4 }
  query = Query { transaction, client: "node-7", kind: :release(offer_from("alpha")) }
  expect Transport.sent[4..] == [SentQuery { time: start + 70s, to: address("all"), query }]
}

test "the release goes to the address where the lease was last confirmed"
    with Transport = only_alpha([:drop, :answer, :drop]) {
  start = exact_start()
  var lease = boot_lease(config(Timing { tries: 1 }, ["alpha", "beta"]))
  expect keep_until(edit lease, start + 68s) == :canceled
  expect renewals(Transport.sent)
    == to_at("all", [31]) + to_at("alpha", [34, 64]) + to_at("all", [67])

  lease.give_back()
  expect releases(Transport.sent).map(each => each.to) == [address("alpha")]
}

test "a lease that was lost isn't given back, and keeps its reason" {
  (action, reason): (netboot.Action, netboot.KeepError) =
    each((:drop, :ran_out), (:decline, :declined))
  with Transport = only_alpha([action]) {
    var lease = boot_lease()
    expect (lease.keep() catch e { e }) == reason
    ends = lease.ends()
    sent = Transport.sent.size

    _ = tasks.sleep(each(0s, 1h))
    lease.give_back()
    expect (lease.keep() catch e { e }) == reason
    expect lease.ends() == ends and Transport.sent.size == sent
  }
}

test "a lease that nobody kept is given back only before the instant that it ends"
    with Transport = only_alpha([:answer]) {
  use_exact_times()
  (idle, count) = each((59_999ms, 1), (60s, 0))
  var lease = boot_lease()
  _ = tasks.sleep(idle)
  lease.give_back()
  expect releases(Transport.sent).size == count
}

// Delivers each confirmation as a server from before leases writes it.
type OldJson {}

OldJson is Transport {
  fn receive(self) -> Transport.receive {
    outcome = Transport.receive()
    :received(Reply { transaction, kind: :confirm, .. }) = outcome else return outcome
    text = `{"transaction":{"attempt":`
      + json.quote(transaction.attempt)
      + `,"number":1},"kind":"confirm","offer":`
      + `{"server":"alpha","address":"10.0.0.50","image":{"path":"os.img","version":"1.0"}}}`
    :received(json.try_decode<Reply>(text) else return :unreadable)
  }

  forward send
}

test "an old server's endless lease is over even if the transport is closed on its release"
    with Transport = only_alpha([:answer]) {
  start = exact_start()
  var lease = with Transport = OldJson {} { boot_lease() }
  expect Clock.monotonic() == start + 1s and lease.ends() is none
  expect keep_until(edit lease, start + 500s) == :canceled
  expect Transport.sent.size == 2

  Transport.send.answer_next(:closed)
  expect lease.give_back() fails :transport_closed
  expect not lease.is_held()
  expect lease.keep() fails :given_back
}

test "a release that fails is reported and isn't retried" with Transport = only_alpha([:answer]) {
  var lease = boot_lease()
  Transport.send.answer_next(each(:failed, :malformed, :timed_out, :canceled))
  expect lease.give_back() fails :send_failed
  expect not lease.is_held()
  lease.give_back()
  expect Transport.send.calls.size == 3
}

test "a release that's stuck is interrupted at the expiry or the lease's end, whichever is first" {
  use_exact_times()
  (seconds, wait): (netboot.LeaseSeconds?, Duration) = each((none, 10s), (60, 10s), (4, 4s))
  with Transport = network([server("alpha", leases: [seconds])]) {
    var lease = boot_lease()
    booted = Clock.monotonic()
    with Transport = FaultySender { kinds: [:release(lease.offer)], fault: :slow(forever) } {
      expect lease.give_back() fails :send_failed
    }

    expect Clock.monotonic() - booted == wait and not lease.is_held()
  }
}

test "an offer that was confirmed too late isn't released"
    with Transport = network([
      server("alpha", leases: [60], on_request: [:delay(2500ms)]),
      server("beta", leases: [60]),
    ]) {
  start = exact_start()
  var lease = boot_lease()
  expect lease.offer == offer_from("beta") and Clock.monotonic() == start + 12s
  expect keep_until(edit lease, start + 20s) == :canceled
  lease.give_back()
  expect releases(Transport.sent).map(each => (each.time, each.query.kind))
    == [(start + 20s, netboot.QueryKind.release(offer_from("beta")))]
}
