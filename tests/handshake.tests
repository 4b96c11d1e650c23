import netboot { ScriptedServer, Transport }
import tasks
import ../samples { offer_from }
import ./lab { address, boot, config, network, server, servers_asked, setbacks, use_exact_times }

test "the best offer is requested once the window closes"
    with Transport = network([server("beta"), server("alpha")]) {
  use_exact_times()
  expect boot() == offer_from("alpha")

  [discover, request] = Transport.sent[..] else panic("expected two queries")
  expect discover.query.kind == :discover and discover.query.client == "node-7"
  expect request.query == netboot.Query { ..discover.query, kind: :request(offer_from("alpha")) }
  expect discover.to == address("all") and request.to == address("all")
  expect request.time - discover.time == 1s
}

test "a server may offer several images" {
  offers = [offer_from("alpha", "1.0"), offer_from("alpha", "2.0")]
  with Transport = network([ScriptedServer { at: address("alpha"), offers }]) {
    expect boot() == offer_from("alpha", "2.0")
  }
}

test "an offer that the policy rejects is never requested"
    with Transport = network([server("alpha")]) {
  expect setbacks(config(), _ => none) == [:offers_rejected, :offers_rejected, :offers_rejected]
  expect servers_asked(Transport.sent).is_empty()
}

test "a policy that outlasts the transaction gets nothing requested"
    with Transport = network([server("alpha")]) {
  found = setbacks(config(), _ => {
    _ = tasks.sleep(9s)
    0
  })

  expect found == [:expired, :expired, :expired]
  expect servers_asked(Transport.sent).is_empty()
}

test "each attempt has its own ids" with Transport = network([server("alpha")]) {
  // An id with only a byte or two of randomness would repeat within this many.
  for _ in 0..1000 { expect boot() == offer_from("alpha") }
  expect Set.of(Transport.sent.map(each => each.query.transaction)).size == 1000
}
