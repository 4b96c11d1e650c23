// Every query names the machine, and no id is used twice.

import netboot { Timing, Transport }
import ../samples { offer_from }
import ./lab {
  boot, boot_lease, config, exact_start, keep_until, network, only_alpha, releases, renewals,
  server, to_at,
}

test "every query names the machine, in retries and at fallback servers too"
    with Transport = network([server("alpha", on_request: [:drop, :drop, :answer])]) {
  expect boot(config(Timing { tries: 2 }, ["alpha"])) == offer_from("alpha")
  expect Transport.sent.map(each => each.query.client) == ["node-7"; 6]
}

test "each attempt has its own ids" with Transport = network([server("alpha")]) {
  // An id with only a byte or two of randomness would repeat within this many.
  for _ in 0..1000 { expect boot() == offer_from("alpha") }
  expect Set.of(Transport.sent.map(each => each.query.transaction)).size == 1000
}

test "transactions are numbered on through many renewals and the release"
    with Transport = only_alpha([:answer]) {
  start = exact_start()
  var lease = boot_lease()
  expect keep_until(edit lease, start + 1510s) == :canceled
  lease.give_back()

  expect renewals(Transport.sent) == to_at("all", List.filled_by(50, at => 31 + 30 * at))
  expect Transport.sent[2..].map(each => each.query.transaction.number)
    == List.filled_by(51, at => 2 + at)
  expect releases(Transport.sent).map(each => each.query.transaction.number) == [52]
}
