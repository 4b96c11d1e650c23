// A send or a receive that fails costs one try at most, and a verdict that follows it still counts.

import netboot { QueryKind, Reply, TransactionId, Transport }
import ../samples { offer_from }
import ./lab {
  boot, boot_lease, config, discovers, exact_start, keep_until, network, only_alpha, renewals,
  server, setbacks, to_at, use_exact_times,
}
import ./transports { Blocking, FaultySender, Hiccup, Refusing }

test "a send that fails is tried again" with Transport = network([server("alpha")]) {
  Transport.send.answer_next(each(:failed, :malformed))
  expect boot() == offer_from("alpha")
}

test "a receive that breaks costs one try" with Transport = network([server("alpha")]) {
  Transport.receive.answer_next(:malformed)
  expect boot() == offer_from("alpha")
  expect discovers(Transport.sent).size == 2
}

test "a best offer whose request can't be sent ends every broadcast try, until a fallback's"
    with Transport = network([server("alpha"), server("beta")]) {
  use_exact_times()
  with Transport = FaultySender { kinds: [:request(offer_from("alpha"))], fault: :failed } {
    start = Clock.monotonic()
    expect setbacks(config(), offer => if offer.server == "alpha" { 0 } else { 1 })
      == [:transport_failed, :transport_failed, :transport_failed]
    expect Clock.monotonic() == start + 6s

    again = Clock.monotonic()
    expect boot(config(fallbacks: ["beta"])) == offer_from("beta")
    expect Clock.monotonic() == again + 11s
  }
}

test "a send that times out by itself may have gone out, so its reply is awaited"
    with Transport = network([server("alpha")]) {
  kinds: List<QueryKind> = [:discover, :request(offer_from("alpha"))]
  with Transport = FaultySender { kinds, fault: :timed_out(100ms) } {
    expect boot() == offer_from("alpha")
  }

  expect Transport.sent.size == 2
}

test "a call that fails is retried after the first delay" {
  start = exact_start()
  is_send = each(true, false)

  // The server only hears the first try if its send works.
  with Transport = only_alpha(if is_send { [:answer] } else { [:drop, :answer] }) {
    var lease = boot_lease()
    if is_send {
      Transport.send.answer_next(each(:failed, :malformed))
    } else {
      Transport.receive.answer_next(:malformed)
    }

    expect keep_until(edit lease, start + 40s) == :canceled
    expect lease.ends() == start + 92s
  }
}

test "a try whose receive failed can still be confirmed" with Transport = only_alpha([:answer]) {
  start = exact_start()
  var lease = boot_lease()
  Transport.receive.answer_next(:malformed)
  expect keep_until(edit lease, start + 40s) == :canceled
  expect lease.ends() == start + 91s and renewals(Transport.sent) == to_at("all", [31])
}

test "if every receive fails at once, the tries are just their delays apart"
    with Transport = only_alpha([:answer]) {
  start = exact_start()
  var lease = boot_lease()
  with Transport = Blocking { time: 0s, outcome: :malformed } { expect lease.keep() fails :ran_out }
  expect Clock.monotonic() == start + 61s
  expect renewals(Transport.sent) == to_at("all", [31, 32, 34, 38, 46])
}

test "other messages and failed calls in a delay don't move the next try"
    with Transport = only_alpha([:drop]) {
  start = exact_start()
  var lease = boot_lease()
  transaction = TransactionId { attempt: "other", number: 2 }
  Transport.inject(Reply { transaction, kind: :decline, offer: lease.offer }, 32_500ms)
  with Transport = Hiccup { time: start + 33_500ms, outcome: each(:unreadable, :malformed) } {
    expect lease.keep() fails :ran_out
  }

  expect Clock.monotonic() == start + 61s
  expect renewals(Transport.sent) == to_at("all", [31, 34, 38, 44, 54])
}

test "a decline counts after a failed call, in the wait or in the delay" {
  start = exact_start()
  with Transport = only_alpha([:delay(2500ms)]) {
    var lease = boot_lease()
    with Transport = Refusing { numbers: [2] } {
      with Transport = Hiccup { time: start + each(32_750ms, 33_250ms), outcome: :malformed } {
        expect keep_until(edit lease, start + 100s) == :declined
      }
    }

    expect Clock.monotonic() == start + 33_500ms
  }
}

test "a failed receive in a delay doesn't hold up a decline that comes just after it"
    with Transport = only_alpha([:delay(2500ms)]) {
  start = exact_start()
  var lease = boot_lease()
  with Transport = Refusing { numbers: [2] } {
    with Transport = Hiccup { time: start + 33_498ms, outcome: :malformed } {
      expect lease.keep() fails :declined
    }
  }

  expect Clock.monotonic() == start + 33_500ms
}
