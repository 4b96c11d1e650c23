// A server that leaves a request unanswered gets its retries. On an address's last try, its offers
// go last.

import netboot { Action, Offer, Preferences, ScriptedServer, SentQuery, Timing, Transport }
import ../samples { offer_from }
import ./lab {
  boot, config, discovers, exact_start, network, requests, server, servers_asked, setbacks,
  use_exact_times,
}
import ./transports { HoldingBack }

const one_try = Timing { tries: 1 }
const preferences = Preferences { servers: ["alpha", "beta"], versions: ["1", "2", "3", "4", "5"] }

fn rank(offer: Offer) -> Int? { preferences.rank(offer) }

// A server that offers versions 1 to `images`.
fn offering(name: Str, images: Size, on_request: [Action]) -> ScriptedServer {
  offers = List.filled_by(images, at => offer_from(name, "{at + 1}"))
  ScriptedServer { ..server(name), offers, on_request }
}

// Each request, with its time since the first discover.
fn timeline(sent: [SentQuery]) -> List<Text> {
  requests(sent).map(each => "{each.offer.server}/{each.offer.image.version} at {each.time}")
}

test "a silent server's many images don't shut out a healthy server"
    with Transport = network([offering("alpha", 5, [:drop]), offering("beta", 1, [:answer])]) {
  use_exact_times()
  expect netboot.boot(config(), rank).offer == offer_from("beta", "1")
  expect timeline(Transport.sent)
    == ["alpha/1 at 1s", "alpha/1 at 5s", "alpha/1 at 10s", "beta/1 at 12s"]
}

test "a server that vanishes on the only try costs one wait"
    with Transport = network([offering("alpha", 5, [:vanish]), offering("beta", 1, [:answer])]) {
  use_exact_times()
  expect netboot.boot(config(one_try), rank).offer == offer_from("beta", "1")
  expect timeline(Transport.sent) == ["alpha/1 at 1s", "beta/1 at 3s"]
}

test "a decline isn't silence"
    with Transport =
      network([offering("alpha", 2, [:decline, :answer]), offering("beta", 1, [:answer])]) {
  use_exact_times()
  expect netboot.boot(config(one_try), rank).offer == offer_from("alpha", "2")
  expect timeline(Transport.sent) == ["alpha/1 at 1s", "alpha/2 at 1s"]
}

test "a silent server's offers wait behind the others, and aren't dropped"
    with Transport =
      network([offering("alpha", 2, [:drop, :answer]), offering("beta", 2, [:decline])]) {
  use_exact_times()
  expect netboot.boot(config(one_try), rank).offer == offer_from("alpha", "2")
  expect timeline(Transport.sent)
    == ["alpha/1 at 1s", "beta/1 at 3s", "beta/2 at 3s", "alpha/2 at 3s"]
}

test "once every server is silent, the best offers go first until the expiry"
    with Transport = network([offering("alpha", 3, [:drop]), offering("beta", 2, [:drop])]) {
  start = exact_start()
  expect setbacks(config(one_try), rank) == [:expired]
  expect timeline(Transport.sent)
    == ["alpha/1 at 1s", "beta/1 at 3s", "alpha/2 at 5s", "alpha/3 at 7s", "beta/2 at 9s"]
  expect Clock.monotonic() - start == 10s
}

test "one lost request on an earlier try doesn't cost the best offer"
    with Transport =
      network([offering("alpha", 5, [:drop, :answer]), offering("beta", 1, [:answer])]) {
  use_exact_times()
  expect netboot.boot(config(), rank).offer == offer_from("alpha", "1")
  expect timeline(Transport.sent) == ["alpha/1 at 1s", "alpha/1 at 5s"]
}

test "servers are told apart by name, and silence is forgotten at the next address" {
  offers = [offer_from("alpha", "1"), offer_from("alpha", "2"), offer_from("beta", "1")]
  relay = ScriptedServer { ..server("relay", on_request: [:drop, :decline]), offers }
  use_exact_times()
  with Transport = network([relay]) {
    expect setbacks(config(one_try, ["relay"]), rank) == [:declined, :declined]
    seen = timeline(Transport.sent)
    expect seen[..3] == ["alpha/1 at 1s", "beta/1 at 3s", "alpha/2 at 3s"]
    expect seen[3..] == ["alpha/1 at 5s", "alpha/2 at 5s", "beta/1 at 5s"]
  }
}

test "a server stays silent although its answer comes during the next request"
    with Transport = network([
      offering("alpha", 2, [:delay(2500ms), :answer]),
      offering("beta", 1, [:drop]),
      offering("gamma", 1, [:answer]),
    ]) {
  use_exact_times()
  expect netboot.boot(config(one_try), rank).offer == offer_from("gamma", "1")
  expect timeline(Transport.sent) == ["alpha/1 at 1s", "beta/1 at 3s", "gamma/1 at 5s"]
}

test "a decline that a slow transport hands over after the wait isn't silence"
    with Transport =
      network([offering("alpha", 2, [:decline, :answer]), offering("beta", 1, [:answer])]) {
  use_exact_times()
  with Transport = HoldingBack { kind: :decline, time: 3s } {
    expect netboot.boot(config(one_try), rank).offer == offer_from("alpha", "2")
  }

  expect timeline(Transport.sent) == ["alpha/1 at 1s", "alpha/2 at 4s"]
}

test "a lost offer or confirmation costs one retry, and not the preferred server" {
  alpha = each(
    server("alpha", on_discover: [:drop, :answer]),
    server("alpha", on_request: [:drop, :answer]),
  )
  with Transport = network([alpha, server("beta", on_discover: [:drop, :answer])]) {
    expect boot() == offer_from("alpha")
    expect discovers(Transport.sent).size == 2
  }
}

test "a server that vanishes after its offer gives way to another" {
  with Transport = network([server("alpha", on_request: [:vanish]), server("beta")]) {
    expect boot() == offer_from("beta")
    expect servers_asked(Transport.sent) == ["alpha", "beta"]
  }
}

test "a server that never confirms gets its tries, and then gives way" {
  with Transport = network([server("alpha", on_request: [:drop]), server("beta")]) {
    expect boot() == offer_from("beta")
    expect servers_asked(Transport.sent) == ["alpha", "alpha", "alpha", "beta"]
  }
}

fn silent_servers(count: Size) -> List<netboot.ScriptedServer> {
  List.filled_by(count, at => server("silent-{at}", on_request: [:drop]))
}

test "the default timing gets past four silent servers"
    with Transport = network(silent_servers(4) + [server("healthy")]) {
  expect boot() == offer_from("healthy")
}

test "silent servers can use up the last try, and then only falling back reaches a healthy server" {
  (count, timing) = each((5, Timing {}), (1, Timing { confirmation_wait: 9s }))
  with Transport = network(silent_servers(count) + [server("healthy")]) {
    expect boot(config(timing)) fails :gave_up(_)
    expect not servers_asked(Transport.sent).has("healthy")
    expect boot(config(timing, ["healthy"])) == offer_from("healthy")
  }
}
