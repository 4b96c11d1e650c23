import netboot { ScriptedServer, Transport }
import sim
import tasks
import ./lab { address, boot, config, network, offer_from, requested, server, setbacks }

test "the best offer is requested once the window closes"
    with Transport = network([server("beta"), server("alpha")]) {
  sim.set_max_delay(0ms)
  expect boot() == offer_from("alpha")

  [discover, request] = Transport.sent[..] else panic("expected two queries")
  expect discover.query.kind == :discover and discover.query.client == "node-7"
  expect request.query == netboot.Query { ..discover.query, kind: :request(offer_from("alpha")) }
  expect discover.to == address("all") and request.to == address("all")
  expect request.time - discover.time == 1s
}

test "a server may offer several images" {
  offers = [offer_from("alpha", "1.0"), offer_from("alpha", "2.0")]
  with Transport = network([ScriptedServer { at: address("alpha"), offers }]) {
    expect boot() == offer_from("alpha", "2.0")
  }
}

test "an offer that the policy rejects is never requested"
    with Transport = network([server("alpha")]) {
  expect setbacks(config(), _ => none) == [:offers_rejected, :offers_rejected, :offers_rejected]
  expect requested(Transport.sent).is_empty()
}

test "a policy that outlasts the transaction gets nothing requested"
    with Transport = network([server("alpha")]) {
  found = setbacks(config(), _ => {
    _ = tasks.sleep(9s)
    0
  })

  expect found == [:expired, :expired, :expired]
  expect requested(Transport.sent).is_empty()
}

test "each attempt has its own ids" with Transport = network([server("alpha")]) {
  expect boot() == boot()
  expect Transport.sent[0].query.transaction != Transport.sent[2].query.transaction
}

test "an unreadable message is skipped" with Transport = network([server("alpha")]) {
  Transport.receive.answer_next(:unreadable)
  expect boot() == offer_from("alpha")
}

test "a closed transport ends the attempt" with Transport = network([server("alpha")]) {
  Transport.receive.answer_next(:closed)
  expect boot() fails :transport_closed
}

test "the caller's deadline ends the attempt" with Transport = network([server("alpha")]) {
  start = Clock.monotonic()
  expect tasks.limit_waits(500ms, () => boot()) fails :canceled
  expect Clock.monotonic() - start == 500ms
  expect requested(Transport.sent).is_empty()
}
