// A message that's unreadable, or is about another transaction or offer, is ignored.

import netboot { Offer, Reply, Timing, TransactionId, Transport }
import ../samples { offer_from }
import ./lab {
  boot, boot_lease, config, discovers, exact_start, keep_until, network, only_alpha, renewals,
  server, servers_asked, setbacks, use_exact_times,
}
import ./transports { Blocking }

test "an unreadable message is skipped" with Transport = network([server("alpha")]) {
  Transport.receive.answer_next(:unreadable)
  expect boot() == offer_from("alpha")
  expect discovers(Transport.sent).size == 1
}

test "an offer for the last transaction isn't ranked in this one" {
  // The second window is from 2s to 3s.
  with Transport = network([
    server("alpha", on_discover: [:delay(2500ms), :drop]),
    server("beta", on_discover: [:drop, :answer]),
  ]) {
    expect boot() == offer_from("beta")
    expect servers_asked(Transport.sent) == ["beta"]
  }
}

test "a confirmation for the last transaction doesn't confirm the same offer in this one" {
  // The first request goes out at 1s and the second at 5s, so this arrives during the second wait.
  with Transport = network([server("alpha", on_request: [:delay(5s), :drop])]) {
    expect setbacks(config(Timing { tries: 2 }), _ => 0) == [:unconfirmed, :unconfirmed]
    expect Transport.receive.calls.any(
      call => call.result is :received(Reply { kind: :confirm, .. })
    )
  }
}

test "a late confirmation of one offer doesn't confirm the next" {
  with Transport =
      network([server("alpha", on_request: [:delay(3s)]), server("beta", on_request: [:drop])]) {
    expect setbacks(config(Timing { tries: 1 }), _ => 0) == [:unconfirmed]
    expect servers_asked(Transport.sent) == ["alpha", "beta"]
  }
}

test "a late confirmation of one image doesn't confirm another from the same server" {
  offers = [offer_from("alpha", "2.0"), offer_from("alpha", "1.0")]
  alpha = netboot.ScriptedServer { ..server("alpha", on_request: [:delay(3s), :drop]), offers }
  with Transport = network([alpha]) {
    expect setbacks(config(Timing { tries: 1 }), _ => 0) == [:unconfirmed]
    expect servers_asked(Transport.sent) == ["alpha", "alpha"]
  }
}

test "a reply about another offer or transaction neither renews a lease nor ends it"
    with Transport = only_alpha([:drop]) {
  start = exact_start()
  var lease = boot_lease()
  boot_id = Transport.sent[0].query.transaction
  mine = Reply {
    transaction: TransactionId { ..boot_id, number: 2 },
    kind: each(:confirm, :decline),
    offer: lease.offer,
  }

  stray = each(
    Reply { ..mine, kind: :offer },
    Reply { ..mine, transaction: boot_id },
    Reply { ..mine, transaction: TransactionId { attempt: "other", number: 2 } },
    Reply { ..mine, offer: offer_from("beta") },
    Reply { ..mine, offer: offer_from("alpha", "2.0") },
    Reply { ..mine, offer: Offer { ..lease.offer, address: :v4(1) } },
  )

  Transport.inject(stray, 31s)
  expect keep_until(edit lease, start + 100s) == :ran_out
  expect Clock.monotonic() == start + 61s and lease.offer == offer_from("alpha")
}

test "a copy of one renewal's confirmation doesn't confirm the next"
    with Transport = only_alpha([:repeat(31s), :drop]) {
  start = exact_start()
  var lease = boot_lease()
  expect lease.keep() fails :ran_out
  expect Clock.monotonic() == start + 91s
}

test "a flood that never lets up holds a retry back by a millisecond at most"
    with Transport = only_alpha([:drop]) {
  use_exact_times()
  var lease = boot_lease()
  with Transport = Blocking { time: 1ms, outcome: :unreadable } {
    expect lease.keep() fails :ran_out
  }

  // The fourth try expires as the fifth falls due, so nothing more is read for it.
  expect renewals(Transport.sent).map(each => each.1)
    == [31s, 34_001ms, 38_002ms, 44_003ms, 54_003ms]
}
