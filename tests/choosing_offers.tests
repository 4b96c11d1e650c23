// The policy decides which offers are requested, and in what order.

import netboot { ScriptedServer, Timing, Transport }
import ../samples { offer_from }
import ./lab {
  address, boot, config, discovers, network, server, servers_asked, setbacks, use_exact_times,
}

test "the best offer is requested once the window closes"
    with Transport = network([server("beta"), server("alpha")]) {
  use_exact_times()
  expect boot() == offer_from("alpha")

  [discover, request] = Transport.sent[..] else panic("expected two queries")
  expect discover.query.kind == :discover and discover.query.client == "node-7"
  expect request.query == netboot.Query { ..discover.query, kind: :request(offer_from("alpha")) }
  expect discover.to == address("all") and request.to == address("all")
  expect request.time - discover.time == 1s
}

test "a server may offer several images" {
  offers = [offer_from("alpha", "1.0"), offer_from("alpha", "2.0")]
  with Transport = network([ScriptedServer { at: address("alpha"), offers }]) {
    expect boot() == offer_from("alpha", "2.0")
  }
}

test "an offer that the policy rejects is never requested"
    with Transport = network([server("alpha")]) {
  expect setbacks(config(), _ => none) == [:offers_rejected, :offers_rejected, :offers_rejected]
  expect servers_asked(Transport.sent).is_empty()
}

test "a decline moves on to the next best offer in the same transaction" {
  with Transport =
      network([server("gamma"), server("beta"), server("alpha", on_request: [:decline])]) {
    expect boot() == offer_from("beta")
    expect servers_asked(Transport.sent) == ["alpha", "beta"]
    expect discovers(Transport.sent).size == 1
  }
}

test "a rejected offer isn't a last resort" {
  with Transport = network([server("alpha", on_request: [:decline]), server("beta")]) {
    found =
      setbacks(config(Timing { tries: 1 }), offer => if offer.server == "beta" { none } else { 0 })
    expect found == [:declined]
    expect servers_asked(Transport.sent) == ["alpha"]
  }
}
