# netboot
The client side of a small network boot handshake, as a Stet package. It broadcasts a discover, collects offers for a window, ranks them by your policy, requests the best and waits for the confirmation. If that gets nowhere, it retries with growing delays, and then falls back to each of your servers in turn. It returns the confirmed address and image, and leaves fetching the image to you.

Add it with `stet add PATH/TO/netboot lab/netboot`, and write `may use Clock, Random, tasks` under its entry in package.stet. It needs no network access of its own, since you supply the transport. If your program has limits, list the addresses on its own `may connect to` line.

```stet
import lab/netboot { Address, Config, Offer, Preferences }

pub fn find_image() -> Offer {
  config = Config {
    client: "02:00:00:00:00:07",
    broadcast: Address { host: "10.0.0.255", port: 6700 },
    fallback_servers: [Address { host: "10.0.1.2", port: 6700 }],
  }

  preferences = Preferences { servers: ["rack-1", "rack-2"], versions: ["2.1", "2.0"] }
  netboot.boot(config, offer => {
    if offer.image.version == "1.9" { return none }  // Never boot this one.
    preferences.rank(offer)
  })
}
```

Call it inside `with netboot.Transport = YourTransport { … } { … }`. A transport has two operations, `send` and `receive`. Have both return `:closed` once it can never work again, since a send that only `:failed` is retried. demo/main.stet has one for UDP to start from, and a small server. To see it boot, run `stet build demo/main.stet -o tmp/demo && tmp/demo`.

- **The policy** gives each offer a rank, or none to reject it. The lowest rank wins, and a tie goes to the offer that came first. `Preferences.rank` goes by server and then by version, and puts what isn't listed last.
- **`boot` fails** with `:gave_up`, which says what went wrong in each try, with `:canceled` if its task is canceled or passes its deadline, or with `:transport_closed`.
- **A silent server's offers go last.** If a request gets no answer, the client retries. On an address's last try it goes on to the other servers' offers instead, and then to the rest of the silent servers'.
- **List each server that you rely on as a fallback,** even if it hears broadcasts. Each silent server ahead of it costs one confirmation wait, however many images it offers. So a last try gets past n of them if `offer_window` + n × `confirmation_wait`, plus the time that the healthy server takes to confirm, is less than `lifetime`. That's four at the default timing, and none with a 9s wait. Slow declines use up time too.
- **Give each boot its own transport,** if several run at once. On a shared one, they discard each other's replies.
- **A flood of offers takes memory.** There's no limit on the offers in a window. Each distinct one takes about 450 bytes, or more if its names are long, so a flood at a gigabit a second takes about 250 to 550 MB in the default window.
- **The messages** are in messages.stet, and can be sent as JSON. Nothing authenticates them: anyone who hears a discover can make an offer under any server's name. On a network that you don't trust, authenticate in your transport.

Set any of these in the config, as in `timing: netboot.Timing { tries: 5 }`. Each has to be above zero, and the lifetime has to be longer than the window, or the Timing is refused, by the compiler or by a panic.

| Timing | Default | What it is |
|-|-|-|
| `offer_window` | 1s | How long to collect offers |
| `confirmation_wait` | 2s | How long to wait after each request |
| `lifetime` | 10s | From the start of a transaction to its expiry |
| `tries` | 3 | Transactions for the broadcast address, and for each fallback server |
| `first_delay` | 1s | The delay before the first retry. Each later one is doubled |
| `max_delay` | 30s | The cap on every delay |

## Testing your program
Your tests can use `FakeNetwork`, a transport with scripted servers, in simulated time. A server has one script for discovers and one for requests. Each query takes the next action, and the last action goes on for good. The actions are `:answer`, `:drop`, `:delay(time)`, `:repeat(gap)`, `:decline` and `:vanish`.

```stet
import lab/netboot { FakeNetwork, Image, ScriptedServer, Transport }

test "it boots although one offer is lost and the confirmation is slow" {
  image = Image { path: "lab.img", version: "2.1" }
  offer = Offer { server: "rack-1", address: :v4(0x0a00_0032), image }
  server = ScriptedServer {
    at: Address { host: "10.0.0.2", port: 6700 },
    offers: [offer],
    on_discover: [:drop, :answer],
    on_request: [:delay(1500ms)],
  }

  with Transport = FakeNetwork(Address { host: "10.0.0.255", port: 6700 }, [server]) {
    expect find_image() == offer
    expect Transport.sent.size == 3  // two discovers and a request
  }
}
```

`Transport.sent` lists the client's queries with their times, and `Transport.inject(reply, delay)` delivers any reply that you make up.

## What's proved
These hold whatever the transport delivers, provided that your policy and your transport don't call `Transport` or `boot` themselves. The proofs here cover the package alone and with the demo's policy and transport. They cover yours once your own program's proofs rely on them.
- **Expiry.** An offer is accepted only on a confirmation of that very offer, which was the last one requested, and only if the confirmation was read after that request and carries the current transaction's id. The clock is read after the confirmation, and shows that the transaction hasn't expired. No request is started after the expiry either.
- **Waits.** Every send and receive has a time limit that's no longer than what the transaction had left, rounded up to a millisecond. A limit only interrupts a wait, so a transport that blocks or ignores it can still hold up the boot, and so can a slow policy. That `boot` comes to an end is only tested.
- **Queries.** Every query has your machine's name and the current transaction's id. No id is reused within a boot attempt. That ids differ from one attempt to the next is left to chance, and only tested.
- **Delays.** Every retry has a delay before it. Delays start at `first_delay` and double up to the cap, so they never shrink or exceed it. The client asks for one sleep of exactly that length, and sleeps nowhere else. A timer may wake a little late.
- **Addresses.** The client sends only to the addresses in your config, in their order. It gives up only after `tries` transactions for each, and each of those handed its discover to the transport or expired. It ends early only if its task is canceled or the transport is closed. Once a send or a receive returns `:closed`, it fails with `:transport_closed`, with no further call or delay.
- **Your policy.** The client requests only an offer that it read before the current transaction's window closed, and never one that the policy rejects. By then it has requested every offer with a better rank that it read in that window, unless that offer's server is silent and this one's isn't. What's said of ranks, here and under silent servers, is proved for a policy that just computes one from the offer and your own data. One that also logs, waits or calls a port is only tested.
- **Silent servers.** A server counts as silent in a transaction once the wait after a request has ended, if no confirmation or decline of it was read before the expiry. Only an address's last try goes on after that. It never asks a silent server again while an allowed offer from one that isn't silent is unasked. It ends as declined or unconfirmed only once it has requested every allowed offer.
- **`Preferences.rank`** puts the server before the version.
- **The demo's UDP transport** returns `:closed` from a send or a receive exactly when its socket does.

The compiler refuses a policy that changes your preference lists, whether they're in a variable of yours or behind a port.

The proofs rely on Stet's runtime for its clock, sleeps and time limits. They mostly say what the client never does, so these are only tested: that a healthy fallback server leads to a boot, how many silent servers a timing gets past, when it moves on to the next best offer, ties, that the window and the confirmation wait last as long as you set, the reasons in `:gave_up`, that a cancel is noticed at once, the JSON format and the fakes. The tests use scripted servers, a faulty transport, and generated servers with several images each. Against those, the client has to send the same queries at the same times as the plain one in tests/model.tests.
