import netboot { SentQuery, Timing, Transport }
import ../samples { offer_from }
import ./lab { address, boot, config, network, server, use_exact_times }

// The delays between discovers that got no offer within the default window.
fn delays(sent: [SentQuery]) -> List<Duration> {
  List.filled_by(sent.size - 1, at => sent[at + 1].time - sent[at].time - 1s)
}

test "delays double up to the cap, and don't start again at a fallback server"
    with Transport = network([]) {
  use_exact_times()
  expect boot(config(Timing { tries: 2, max_delay: 5s }, ["alpha", "beta"])) fails :gave_up(_)
  expect Transport.sent.map(each => each.to)
    == ["all", "all", "alpha", "alpha", "beta", "beta"].map(address)
  expect Transport.sent.map(each => each.query.transaction.number) == [1, 2, 3, 4, 5, 6]
  expect delays(Transport.sent) == [1s, 2s, 4s, 5s, 5s]

  // There's no delay after the last try.
  expect Clock.monotonic() - Transport.sent[5].time == 1s
}

test "the cap applies to the first delay too" with Transport = network([]) {
  use_exact_times()
  expect boot(config(Timing { first_delay: 1h, max_delay: 200ms })) fails :gave_up(_)
  expect delays(Transport.sent) == [200ms, 200ms]
}

test "a long attempt stays at the cap" with Transport = network([]) {
  use_exact_times()
  expect boot(config(Timing { tries: 200 })) fails :gave_up(_)
  expect delays(Transport.sent) == [1s, 2s, 4s, 8s, 16s] + List.filled(194, 30s)
}

test "delays keep growing under a cap of a minute" with Transport = network([]) {
  use_exact_times()
  expect boot(config(Timing { tries: 9, max_delay: 1m })) fails :gave_up(_)
  expect delays(Transport.sent) == [1s, 2s, 4s, 8s, 16s, 32s, 1m, 1m]
}

test "the delays that a server sees never shrink or pass the cap, at any scale"
    with Transport = network([]) {
  use_exact_times()
  cap = each(1ms, 45s, 1h, 1000h)
  expect boot(config(Timing {
    tries: 40,
    first_delay: each(1ms, 7s, 1h),
    max_delay: cap,
  })) fails :gave_up(_)

  seen = delays(Transport.sent)
  expect seen.is_sorted() and seen.last() == cap
}

test "a server that broadcasts don't reach is found by falling back"
    with Transport = network([server("gamma")]) {
  given = netboot.Config {
    ..config(fallbacks: ["gone", "gamma", "unused"]),
    broadcast: address("elsewhere"),
  }

  expect boot(given) == offer_from("gamma")
  expect Transport.sent.map(each => each.to)
    == ["elsewhere", "elsewhere", "elsewhere", "gone", "gone", "gone", "gamma", "gamma"].map(
      address
    )
}

test "every query names the machine, in retries and at fallback servers too"
    with Transport = network([server("alpha", on_request: [:drop, :drop, :answer])]) {
  expect boot(config(Timing { tries: 2 }, ["alpha"])) == offer_from("alpha")
  expect Transport.sent.map(each => each.query.client) == ["node-7"; 6]
}

test "giving up says what went wrong at each address"
    with Transport = network([server("alpha", on_request: [:decline])]) {
  Transport.send.answer_next(:failed)
  message = boot(config(Timing { tries: 1 }, ["alpha", "beta"])).server catch e { "{e}" }
  expect message
    == "gave up: all.lab.example port 6700: a call to the transport failed; "
      + "alpha.lab.example port 6700: the request was declined; "
      + "beta.lab.example port 6700: no offer came"
}
