# netboot
netboot is a Stet package for a machine that has to ask the network for its address and its boot image, as a diskless computer or a lab appliance does. It's the client side of a small handshake of its own, so it doesn't speak DHCP. Fetching the image is up to you.

To boot, the client broadcasts a *discover*, collects the servers' *offers* for a short window, requests the best one and waits for a confirmation. Each such try is a *transaction*, which has its own id and expires after a while. If a try gets nowhere, the client retries with growing delays, and then falls back to each of your servers in turn. A confirmation grants a *lease* on the address, which you keep while you work and give back when you're done.

## A first program
Add the package with `stet add PATH/TO/netboot lab/netboot`, and write `may use Clock, Random, tasks` under its entry in package.stet. This program needs no network, since its transport pretends to be one.

```stet
import lab/netboot { Address, Config, Image, Offer, Preferences, Query, Reply, Transport }
import tasks

fn main() {
  with Transport = PretendNetwork {} { run_machine() }
}

// Boots, and works until the work is done. If the lease is lost first, it fails with the reason.
fn run_machine() {
  config = Config {
    client: "02:00:00:00:00:07",
    broadcast: Address { host: "10.0.0.255", port: 6700 },
    fallback_servers: [Address { host: "10.0.1.2", port: 6700 }],
  }

  preferences = Preferences { servers: ["rack-1", "rack-2"], versions: ["2.1", "2.0"] }
  var lease = netboot.boot(config, offer => preferences.rank(offer))
  offer = copy lease.offer

  // The end of the work cancels the keeping, and the end of the keeping cancels the work.
  stopped = tasks.cancel_when(() => lease.keep() catch why { why }, () => work(offer))

  // The work may have outlasted the lease. Keeping it then fails at once, and says why.
  if not lease.is_held() { lease.keep() }
  if stopped != :canceled { fail stopped }

  // This task may have been canceled long ago, and the package can't send after that by itself.
  tasks.uncanceled(5s, () => lease.give_back())
}

fn work(offer: Offer) {
  for job in 1..=2 {
    if tasks.sleep(2s) != :woke { return }  // It was canceled, so it has to get off the address.
    Console.print("did job {job} as {offer.address}")
  }
}

// Answers as one server would, with a lease of six seconds.
type PretendNetwork { reply: Reply? = none }

PretendNetwork is Transport {
  fn send(edit self, _to: Address, query: Query) -> Transport.send {
    image = Image { path: "lab.img", version: "2.1" }
    offer = Offer { server: "rack-1", address: :v4(0x0a00_0032), image }
    answer = Reply { transaction: query.transaction, kind: :offer, offer }
    @reply = match query.kind {
      :discover => answer
      :request(_) | :renew(_) => Reply { ..answer, kind: :confirm, lease_seconds: 6 }
      :release(_) => none
    }

    if query.kind is :renew(_) { Console.print("renewing the lease") }
    if query.kind is :release(_) { Console.print("giving it back") }
    :sent
  }

  fn receive(edit self) -> Transport.receive {
    if @reply.take() is some(reply) { return :received(reply) }
    _ = tasks.sleep(forever)  // The client interrupts this when its time is up.
    :canceled
  }
}
```

It takes five seconds, and prints this:

```text
did job 1 as 10.0.0.50
renewing the lease
did job 2 as 10.0.0.50
giving it back
```

For a real network, copy `UdpTransport` from demo/main.stet, which sends the messages in messages.stet as JSON. You can watch it work with `stet build demo/main.stet -o tmp/demo && tmp/demo`. A transport should return `:closed` once it can never work again, since a send that only `:failed` is retried. If your program has limits, list your addresses on its own `may connect to` line.

## Booting
`boot` takes your config and your *policy*, which gives each offer a rank, or none to reject it. The lowest rank wins, and a tie goes to the offer that came first. `Preferences.rank` goes by server and then by version, and puts what isn't listed last.

It fails with `:gave_up`, which says what went wrong in each try, with `:canceled` if its task is canceled or passes its deadline, or with `:transport_closed`.

You can change the timing in the config, as in `timing: netboot.Timing { tries: 5 }`. The spread has to be from 0 to 50, the rest have to be above zero, and the lifetime has to be longer than the window. The compiler or a panic refuses any other Timing.

| Timing | Default | What it is |
|-|-|-|
| `offer_window` | 1s | How long to collect offers |
| `confirmation_wait` | 2s | How long to wait after each request or renewal |
| `lifetime` | 10s | How long a transaction lasts |
| `tries` | 3 | How many tries each address gets |
| `first_delay` | 1s | The delay before the first retry, which doubles for each later one |
| `max_delay` | 30s | The cap on every delay |
| `spread` | 0 | The whole percentage by which each delay may be shorter or longer, at random |

Set a spread if many machines may boot at once, or those that lose a message will all retry together.

## Keeping a lease
A confirmation's `lease_seconds` is from 1 to 4,294,967,295, and a lease without it is endless.

- `lease.offer` has your address and image. A lease can't be copied, so give other tasks the offer.
- `lease.is_held()` says whether you still hold the lease, and `lease.ends()` says when it ends on the monotonic clock, or none if it's endless.
- `lease.keep()` renews it halfway through, again and again, with the boot's config. It fails with `:declined`, `:ran_out` or `:given_back` when the lease is over. After `:canceled` or `:transport_closed` you have the lease as last renewed, and can keep it again. So you may keep it once for each job, though nothing is sent or read in between.
- `lease.give_back()` ends it and sends one release, or does nothing if it's already over. It can fail with `:send_failed` or `:transport_closed`, and the lease is over all the same.

Use these calls as `run_machine` does, and have your work stop when one of its waits is canceled. NOTES.md has the exact rules.

## Testing your program
Your tests can use `FakeNetwork`, a transport with scripted servers that runs in simulated time. Each query takes the next action in its server's script, and the last action goes on for good. netboot.fakes describes the actions, and how to inject any other reply. This test goes in main.tests, beside the program above.

```stet
import lab/netboot { FakeNetwork, ScriptedServer }

test "it boots on a poor network, and stops when its renewal is declined" {
  image = Image { path: "lab.img", version: "2.1" }
  server = ScriptedServer {
    at: Address { host: "10.0.0.2", port: 6700 },
    offers: [Offer { server: "rack-1", address: :v4(0x0a00_0032), image }],
    on_discover: [:drop, :answer],
    on_request: [:delay(1500ms)],
    on_renew: [:decline],
    lease_seconds: [6],
  }

  with Transport = FakeNetwork(Address { host: "10.0.0.255", port: 6700 }, [server]) {
    expect run_machine() fails netboot.KeepError.declined
    expect Transport.sent.size == 4  // two discovers, a request and a renewal
  }
}
```

## Limits
**On the network**
- Nothing authenticates the messages, so do that in your transport if you don't trust the network. A forger who hears one query can guess later ids, and then end your lease or make it endless. Forged offers can use any server's name, and can stop a boot by broadcast. A server can't tell your release from a forged one.
- There's no limit on the offers in a window. A flood at a gigabit a second takes about 250 to 550 MB in the default one.
- Nothing else should receive on a transport while a boot or its lease is using it, even between keepings. Two boots that share one discard each other's replies.

**For a server**
- A misspelled `lease_seconds` reads as an endless lease, and so does any length to a client from before leases.
- A server that shortens a lease has to keep the address aside until the old end, since its confirmation may be lost.
- An offer that's confirmed too late, or in a canceled boot, is never released.

**In a boot**
- A best offer whose request can't be sent ends every broadcast try. Listing the healthy server as a fallback gets past it.
- Each server that makes a better offer and then goes silent costs one confirmation wait. The window and those waits have to leave time in the lifetime for a healthy server to confirm, which allows four at the default timing, and none with a 9s wait. Slow declines use up time too, so list each server that you rely on as a fallback.
- Delays never shrink, so spread ones creep up to the cap, and machines then drift no further apart. Keep `first_delay` well under the cap.
- A time limit only interrupts a wait, so a transport that blocks or a slow policy can hold up a boot. Such a transport can also delay the news that a lease ran out.

**With a lease**
- Work that doesn't wait, or a paused process, can act after the lease's end. Such work also holds up the renewals, so put it in `cores.compute`. A suspended machine's clock may stop, so boot again when it resumes.
- A decline only counts once the client has read it. One that comes during a last step that doesn't wait, or after your last `keep`, can go unnoticed.
- A reply that came between keepings can be missed behind a long backlog.
- From 5s after its task's cancel or deadline, `give_back` sends nothing and fails, unless it's inside `tasks.uncanceled`.

## What's proved
These hold whatever the transport delivers, so long as your policy and transport don't call `Transport`, `boot` or a lease's methods themselves. They're proved for the package alone and for the demo, and for your policy and transport only if your own proofs rely on them. They trust Stet's clock, sleeps and time limits, which may run a millisecond or so late.

- **Confirmations.** A boot or a renewal succeeds only on a confirmation of the offer that it asked about, which has the current transaction's id and was read before the expiry. No time limit on the transport runs past the expiry, and a boot starts no query after it.
- **Queries.** Every query names your machine and goes to an address in your config. No id is reused within a boot attempt and its lease. A boot gives up only after it has made all its tries at each address, in order.
- **Your policy.** A boot requests only offers that it read in the window and that the policy allows. It requests better ones first, except that a silent server's go behind the others on an address's last try. That try ends as declined or unconfirmed only once it has requested them all. This is proved for a policy that just computes a rank. `Preferences.rank` puts the server before the version.
- **Delays.** Every retry has a delay, which is within your spread of one that starts at `first_delay` and doubles up to the cap. Within a boot or a renewal, delays never shrink or pass the cap. A boot sleeps for just that long. A renewal doesn't retry before the end of the wait and the delay that it noted for its last try, even after a cancel.
- **The lease's length.** It runs from just before the query that was last confirmed, for exactly the time granted, unless it's declined or given back. `is_held` is true exactly until then, and your offer never changes.
- **Renewals.** None starts before halfway, after the end or for an endless lease, and no wait outlasts the lease. A confirmation or a decline of the latest try takes effect if it's read before the expiry, even in a canceled task.
- **A lease that's over** stays over. Keeping it fails with no query or sleep, and never with `:canceled`. Giving it back sends nothing.
- **Giving back** always ends the lease, and sends at most one release, to where the lease was last confirmed. For a lease that's held, it succeeds exactly when the transport says `:sent`.
- **Stopping early.** A closed transport is always reported, and that call doesn't use it again. Only that or a cancel ends a boot early. The demo's transport says that it's closed exactly when its socket does.

The compiler also refuses a policy that changes your preference lists, and a copy of a lease.

## What's only tested
The proofs mostly say what the client never does. The rest is tested with scripted and generated servers and faulty transports, and against a simple model of the client in tests/model.tests.

- A boot comes to an end, a good confirmation is accepted, a healthy fallback leads to a boot, and a release is sent.
- The client is listening whenever a confirmation or a decline comes, and a renewal's times stay right from one keeping to the next.
- The window and the waits last as long as you set, renewals and retries go out on time, and a cancel is noticed at once.
- Ties, the moves to the next best offer and a renewal's round of addresses go as described. So does a policy that logs, waits or calls a port.
- A spread's draws are even and independent. They differ from one boot to the next, and so do ids.
- `lease.ends()`, the reasons in `:gave_up` and the reason why a lease is over are right.
- The JSON format, the fakes, the demo and the examples on this page work.
