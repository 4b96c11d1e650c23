import netboot { Timing, Transport }
import sim
import ./lab { boot, config, network, offer_from, requested, server, setbacks }

test "an offer counts only if it comes within the window" {
  sim.set_max_delay(0ms)
  (delay, winner) = each((999ms, "alpha"), (1001ms, "beta"))
  with Transport = network([server("alpha", [:delay(delay)]), server("beta")]) {
    expect boot() == offer_from(winner)
  }
}

// The request goes out after 1s, and the wait for its confirmation would outlast the transaction.
const short_lived = Timing { confirmation_wait: 1m, lifetime: 3s }

test "a confirmation just before the expiry is accepted" {
  sim.set_max_delay(0ms)
  with Transport = network([server("alpha", on_request: [:delay(1999ms)])]) {
    expect boot(config(short_lived)) == offer_from("alpha")
  }
}

test "a confirmation at or after the expiry isn't" {
  sim.set_max_delay(0ms)
  with Transport = network([server("alpha", on_request: [:delay(each(2s, 2001ms))])]) {
    expect setbacks(config(short_lived), _ => 0) == [:expired, :expired, :expired]
  }
}

test "a repeated offer is requested once" {
  with Transport = network([server("alpha", [:repeat(each(0s, 500ms, 1500ms))], [:drop])]) {
    expect setbacks(config(Timing { tries: 1 }), _ => 0) == [:unconfirmed]
    expect requested(Transport.sent) == ["alpha"]
  }
}
