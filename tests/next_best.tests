import netboot { Timing, Transport }
import ../samples { offer_from }
import ./lab { boot, config, discovers, network, server, servers_asked, setbacks }

test "a decline moves on to the next best offer in the same transaction" {
  with Transport =
      network([server("gamma"), server("beta"), server("alpha", on_request: [:decline])]) {
    expect boot() == offer_from("beta")
    expect servers_asked(Transport.sent) == ["alpha", "beta"]
    expect discovers(Transport.sent).size == 1
  }
}

test "a server that never confirms gets its tries, and then gives way" {
  with Transport = network([server("alpha", on_request: [:drop]), server("beta")]) {
    expect boot() == offer_from("beta")
    expect servers_asked(Transport.sent) == ["alpha", "alpha", "alpha", "beta"]
  }
}

test "a late confirmation of one offer doesn't confirm the next" {
  with Transport =
      network([server("alpha", on_request: [:delay(3s)]), server("beta", on_request: [:drop])]) {
    expect setbacks(config(Timing { tries: 1 }), _ => 0) == [:unconfirmed]
    expect servers_asked(Transport.sent) == ["alpha", "beta"]
  }
}

test "the next best offer isn't requested once the transaction has expired" {
  with Transport = network([server("alpha", on_request: [:drop]), server("beta")]) {
    expect setbacks(config(Timing { tries: 1, lifetime: 2500ms }), _ => 0) == [:expired]
    expect servers_asked(Transport.sent) == ["alpha"]
  }
}

test "silent servers can use up the last try, and then only falling back reaches a healthy server" {
  (count, timing) = each((5, Timing {}), (1, Timing { confirmation_wait: 9s }))
  with Transport = network(silent_servers(count) + [server("healthy")]) {
    expect boot(config(timing)) fails :gave_up(_)
    expect not servers_asked(Transport.sent).has("healthy")
    expect boot(config(timing, ["healthy"])) == offer_from("healthy")
  }
}

test "the default timing gets past four silent servers"
    with Transport = network(silent_servers(4) + [server("healthy")]) {
  expect boot() == offer_from("healthy")
}

fn silent_servers(count: Size) -> List<netboot.ScriptedServer> {
  List.filled_by(count, at => server("silent-{at}", on_request: [:drop]))
}

test "a rejected offer isn't a last resort" {
  with Transport = network([server("alpha", on_request: [:decline]), server("beta")]) {
    found =
      setbacks(config(Timing { tries: 1 }), offer => if offer.server == "beta" { none } else { 0 })
    expect found == [:declined]
    expect servers_asked(Transport.sent) == ["alpha"]
  }
}

test "a late confirmation of one image doesn't confirm another from the same server" {
  offers = [offer_from("alpha", "2.0"), offer_from("alpha", "1.0")]
  alpha = netboot.ScriptedServer { ..server("alpha", on_request: [:delay(3s), :drop]), offers }
  with Transport = network([alpha]) {
    expect setbacks(config(Timing { tries: 1 }), _ => 0) == [:unconfirmed]
    expect servers_asked(Transport.sent) == ["alpha", "alpha"]
  }
}
