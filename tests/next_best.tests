import netboot { Timing, Transport }
import ../samples { offer_from }
import ./lab { boot, config, discovers, network, server, servers_asked, setbacks }

test "a decline moves on to the next best offer in the same transaction" {
  with Transport =
      network([server("gamma"), server("beta"), server("alpha", on_request: [:decline])]) {
    expect boot() == offer_from("beta")
    expect servers_asked(Transport.sent) == ["alpha", "beta"]
    expect discovers(Transport.sent).size == 1
  }
}

test "the next best offer isn't requested once the transaction has expired" {
  with Transport = network([server("alpha", on_request: [:drop]), server("beta")]) {
    expect setbacks(config(Timing { tries: 1, lifetime: 2500ms }), _ => 0) == [:expired]
    expect servers_asked(Transport.sent) == ["alpha"]
  }
}

test "a rejected offer isn't a last resort" {
  with Transport = network([server("alpha", on_request: [:decline]), server("beta")]) {
    found =
      setbacks(config(Timing { tries: 1 }), offer => if offer.server == "beta" { none } else { 0 })
    expect found == [:declined]
    expect servers_asked(Transport.sent) == ["alpha"]
  }
}
