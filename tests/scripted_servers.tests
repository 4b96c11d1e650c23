import netboot { QueryKind, ReplyKind, ScriptedServer, Transport }
import tasks
import ../samples { offer_from }
import ./lab { address, exact_start, network, server }

// Sends one query, and returns the kind and the delay of each reply.
fn ask(kind: QueryKind, to: Str = "all") -> List<(ReplyKind, Duration)> {
  start = exact_start()
  transaction = netboot.TransactionId { attempt: "test", number: 1 }
  expect Transport.send(address(to), netboot.Query { transaction, client: "node-7", kind }) == :sent

  var replies = List<(ReplyKind, Duration)>()
  while tasks.limit_waits(1m, () => Transport.receive()) is :received(reply) {
    replies.push((reply.kind, Clock.monotonic() - start))
  }

  replies
}

test "a server follows its script, and keeps to the last action" {
  with Transport =
      network([server("alpha", on_discover: [:drop, :answer, :decline, :repeat(2s), :delay(3s)])]) {
    expect ask(:discover) == []
    expect ask(:discover) == [(:offer, 0s)]
    expect ask(:discover) == []
    expect ask(:discover) == [(:offer, 0s), (:offer, 2s)]
    expect ask(:discover) == [(:offer, 3s)]
    expect ask(:discover) == [(:offer, 3s)]
  }
}

test "only a request for its own offer moves a server's script on" {
  with Transport = network([server("alpha", on_request: [:decline, :answer])]) {
    expect ask(:request(offer_from("beta"))) == []
    expect ask(:request(offer_from("alpha"))) == [(:decline, 0s)]
    expect ask(:request(offer_from("alpha"))) == [(:confirm, 0s)]
  }
}

test "a server that vanishes never comes back" {
  with Transport = network([server("alpha", on_request: [:vanish, :answer])]) {
    expect ask(:discover) == [(:offer, 0s)]
    expect ask(:request(offer_from("alpha"))) == []
    expect ask(:request(offer_from("alpha"))) == []
    expect ask(:discover) == []
  }
}

test "a broadcast reaches every server, and replies come in order of arrival" {
  with Transport = network([
    server("alpha", on_discover: [:delay(5s)]),
    server("beta", on_discover: [:delay(1s)]),
  ]) {
    expect ask(:discover) == [(:offer, 1s), (:offer, 5s)]
    expect ask(:discover, to: "alpha") == [(:offer, 5s)]
    expect ask(:discover, to: "nobody") == []
  }
}

// The length in each confirmation that has been received.
fn granted() -> List<Int?> {
  var lengths = List<Int?>()
  for call in Transport.receive.calls {
    if call.result is :received(reply) and reply.kind == :confirm {
      lengths.push(reply.lease_seconds)
    }
  }

  lengths
}

test "each confirmation grants the next length, and the last goes on for good" {
  script: List<netboot.Action> = [:answer, :drop, :decline, :repeat(1s), :delay(1s), :answer]
  alpha = ScriptedServer { ..server("alpha", on_request: script), lease_seconds: [60, 10, none, 5] }
  with Transport = network([alpha]) {
    for _ in 0..7 { _ = ask(:request(offer_from("alpha"))) }
    expect granted() == [60, 10, 10, none, 5, 5]
  }
}

test "renewals have their own script, and share the lengths with requests" {
  with Transport =
      network([server("alpha", leases: [60, 10], on_renew: [:decline, :drop, :delay(2s)])]) {
    expect ask(:renew(offer_from("beta"))) == []
    expect ask(:request(offer_from("alpha"))) == [(:confirm, 0s)]
    expect ask(:renew(offer_from("alpha"))) == [(:decline, 0s)]
    expect ask(:renew(offer_from("alpha"))) == []
    expect ask(:renew(offer_from("alpha"))) == [(:confirm, 2s)]
    expect granted() == [60, 10]
  }
}

test "a release gets no reply" with Transport = network([server("alpha")]) {
  expect ask(:release(offer_from("alpha"))) == []
}
