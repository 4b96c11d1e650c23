# netboot
The client side of a small network boot handshake, as a Stet package. It broadcasts a discover, collects offers for a window, ranks them by your policy, requests the best and waits for the confirmation. If that gets nowhere, it retries with growing delays, and then falls back to each of your servers in turn. It returns a lease on the confirmed address and image, which you can keep and give back, and leaves fetching the image to you.

Add it with `stet add PATH/TO/netboot lab/netboot`, and write `may use Clock, Random, tasks` under its entry in package.stet. It needs no network access of its own, since you supply the transport. If your program has limits, list the addresses on its own `may connect to` line.

```stet
import lab/netboot { Address, Config, Lease, Offer, Preferences }
import tasks

pub fn find_lease() -> Lease {
  config = Config {
    client: "02:00:00:00:00:07",
    broadcast: Address { host: "10.0.0.255", port: 6700 },
    fallback_servers: [Address { host: "10.0.1.2", port: 6700 }],
  }

  preferences = Preferences { servers: ["rack-1", "rack-2"], versions: ["2.1", "2.0"] }
  netboot.boot(config, offer => {
    if offer.image.version == "1.9" { return none }  // Never boot this one.
    preferences.rank(offer)
  })
}

// Works until the work is done or the lease is lost, and fails with the reason if it's lost.
pub fn run_machine() {
  var lease = find_lease()
  offer = copy lease.offer

  // The end of the work cancels the keeping, and the end of the keeping cancels the work.
  stopped = tasks.cancel_when(() => lease.keep() catch why { why }, () => work(offer))

  // The work may have outlasted the lease. Keeping it then fails at once, and says why.
  if not lease.is_held() { lease.keep() }
  if stopped != :canceled { fail stopped }

  // This task may have been canceled long ago, and the package can't send after that by itself.
  tasks.uncanceled(5s, () => lease.give_back())
}

fn work(offer: Offer) {
  for job in 1..=100 {
    if tasks.sleep(1s) != :woke { return }  // It was canceled, so it has to get off the address.
    Log.line("did job {job} as {offer.address}")
  }
}
```

Call it inside `with netboot.Transport = YourTransport { … } { … }`. A transport has two operations, `send` and `receive`. Have both return `:closed` once it can never work again, since a send that only `:failed` is retried. demo/main.stet has one for UDP to start from, and a small server. To see it boot, renew its lease and give it back, run `stet build demo/main.stet -o tmp/demo && tmp/demo`.

- **The policy** gives each offer a rank, or none to reject it. The lowest rank wins, and a tie goes to the offer that came first. `Preferences.rank` goes by server and then by version, and puts what isn't listed last.
- **`boot` fails** with `:gave_up`, which says what went wrong in each try, with `:canceled` if its task is canceled or passes its deadline, or with `:transport_closed`.
- **A silent server's offers go last.** If a request gets no answer, the client retries. On an address's last try it goes on to the other servers' offers instead, and then to the rest of the silent servers'.
- **List each server that you rely on as a fallback,** even if it hears broadcasts. Each silent server ahead of it costs one confirmation wait, however many images it offers. So a last try gets past n of them if `offer_window` + n × `confirmation_wait`, plus the time that the healthy server takes to confirm, is less than `lifetime`. That's four at the default timing, and none with a 9s wait. Slow declines use up time too.
- **Give each boot its own transport,** if several run at once. On a shared one, they discard each other's replies.
- **A flood of offers takes memory.** There's no limit on the offers in a window. Each distinct one takes about 450 bytes, or more if its names are long, so a flood at a gigabit a second takes about 250 to 550 MB in the default window.
- **The messages** are in messages.stet, and can be sent as JSON. Nothing authenticates them: anyone who hears a discover can make an offer under any server's name, anyone who hears a query can forge a decline that ends your lease, and a server can't tell your release from a forged one. On a network that you don't trust, authenticate in your transport.

Set any of these in the config, as in `timing: netboot.Timing { tries: 5 }`. The spread has to be from 0 to 50, the others have to be above zero, and the lifetime has to be longer than the window, or the Timing is refused, by the compiler or by a panic.

| Timing | Default | What it is |
|-|-|-|
| `offer_window` | 1s | How long to collect offers |
| `confirmation_wait` | 2s | How long to wait after each request or renewal |
| `lifetime` | 10s | From the start of a transaction to its expiry |
| `tries` | 3 | Transactions for the broadcast address, and for each fallback server, in a boot or in one round of a renewal |
| `first_delay` | 1s | The delay before the first retry. Each later one is doubled |
| `max_delay` | 30s | The cap on every delay |
| `spread` | 0 | The whole percentage by which each retry delay may be shorter or longer, at random |

**Set a spread if many machines may boot at once,** as a rack does when its power comes back. Without one, those that lose a message all retry together. With `spread: 25`, the first delay is from 0.75 to 1.25s and the second from 1.5 to 2.5s, in a boot and in a renewal. Each has its own draw, in steps of a millisecond, from around its *plain* delay, which is what it would be with no spread. Nothing else moves, so the first discovers still go out together.

A delay is still never shorter than the one before, or longer than `max_delay`, so it's drawn from the part of its range that allows. That only matters near the cap, or with a spread above 33. Delays at the cap creep up to it, and machines then drift no further apart, so keep `first_delay` well under the cap.

If you have a program from before the spread, add `Random` to any `uses` list above a call of `lease.keep()`, and `..` to a pattern that lists all of a Timing's fields.

## Leases
A confirmation may have `lease_seconds`, from 1 to 4,294,967,295. Without it, the lease is endless. A lease runs from just before the query that was confirmed. NOTES.md has the exact rules.

| Call | What it does |
|-|-|
| `lease.offer` | Your address and image, which never change |
| `lease.ends()` | When it ends, on the monotonic clock, or none if it's endless |
| `lease.is_held()` | Whether you still hold it |
| `lease.keep()` | Renews it halfway through, again and again, with the boot's config. It fails with `:declined` or `:ran_out` when the lease is lost, and at once if it's already over, which adds `:given_back`. After `:canceled` or `:transport_closed` you have the lease as last renewed, to keep again or give back. It never fails with `:canceled` if the lease is over |
| `lease.give_back()` | Ends it and sends one release. It fails with `:send_failed` or `:transport_closed`, and the lease is over all the same. If it was already over, this does nothing |

- **Stopping is up to your work.** A cancel only interrupts a wait, so the work has to look at how each wait ended. Work that computes without waiting also holds up the renewals, so put it in `cores.compute`.
- **Look at the lease once your work has ended,** as above. Work that's slow to stop can outlast the lease, and `give_back` then does nothing and succeeds.
- **You can keep a lease once for each job.** Keeping it again after a cancel carries on the renewal that was under way, and the time in between counts towards its wait or delay. Nothing is sent or read in between.
- **A decline only counts once the client has read it,** and it has to be read before its transaction expires. So one that comes during your work's last step, if that doesn't wait, or after your last `keep`, can go unnoticed. The lease is then still held, and `run_machine` gives it back and succeeds.
- **Give the lease back inside `tasks.uncanceled`,** as above. Stet lets a package wait for only 5s after its task's cancel or deadline, so a bare `give_back` that's later than that sends nothing, and fails with `:send_failed`. A stuck send is still cut short, at its transaction's expiry or 5s after the limit that you give, whichever is first.
- **A lease can't be copied,** and other tasks can't look at it while it's being kept. Give them the offer, and stop them when `keep` ends, as above.
- **Give each lease its own transport,** or at least don't receive on it while a lease is being kept, or between two keepings.
- **A machine that's suspended** may not count that time on its monotonic clock. Boot again when it resumes.

### Programs from before leases
`boot` used to return the offer. This edit makes a program build again, and is enough if your servers give no length:

```diff
-offer = netboot.boot(config, policy)
+offer = netboot.boot(config, policy).offer
```

Once a server gives a length, keep the lease as `run_machine` does, or you'll stay on the address after it has ended. A `match` on a query's kind, in a transport or a server, also needs the two new cases, and a pattern that lists all of a Reply's or a ScriptedServer's fields needs `..`:

```diff
 match query.kind {
   :discover => "discover"
   :request(_) => "request"
+  :renew(_) => "renew"
+  :release(_) => "release"
 }
```

A client from before leases ignores `lease_seconds`, so upgrade the clients before a server starts to give it.

## Testing your program
Your tests can use `FakeNetwork`, a transport with scripted servers, in simulated time. A server has a script for discovers, one for requests and one for renewals. Each query takes the next action, and the last action goes on for good. The actions are `:answer`, `:drop`, `:delay(time)`, `:repeat(gap)`, `:decline` and `:vanish`. Its `lease_seconds` go the same way, one for each confirmation that it sends. None is an endless lease, which is the default.

```stet
import lab/netboot { FakeNetwork, Image, ScriptedServer, Transport }

test "it boots on a poor network, and stops when its second renewal is declined" {
  image = Image { path: "lab.img", version: "2.1" }
  offer = Offer { server: "rack-1", address: :v4(0x0a00_0032), image }
  server = ScriptedServer {
    at: Address { host: "10.0.0.2", port: 6700 },
    offers: [offer],
    on_discover: [:drop, :answer],
    on_request: [:delay(1500ms)],
    on_renew: [:answer, :decline],
    lease_seconds: [60, 10],
  }

  with Transport = FakeNetwork(Address { host: "10.0.0.255", port: 6700 }, [server]) {
    expect run_machine() fails netboot.KeepError.declined
    expect Transport.sent.size == 5  // two discovers, a request and two renewals
  }
}
```

`Transport.sent` lists the client's queries with their times, and `Transport.inject(reply, delay)` delivers any reply that you make up.

## What's proved
These hold whatever the transport delivers, provided that your policy and your transport don't call `Transport`, `boot` or a lease's methods themselves. They're proved here for the package alone, and with the demo's policy and transport. They're proved with your policy and transport only when your own program's proofs rely on them.

Of a boot:
- **Expiry.** An offer is accepted only on a confirmation of that very offer, which was the last one requested, and only if the confirmation was read after that request and carries the current transaction's id. The clock is read after the confirmation, and shows that the transaction hasn't expired. No request is started after the expiry either.
- **Waits.** Every send and receive has a time limit that's no longer than what the transaction had left, rounded up to a millisecond. A limit only interrupts a wait, so a transport that blocks or ignores it can still hold up the boot, and so can a slow policy. That `boot` comes to an end is only tested.
- **Queries.** Every query has your machine's name and the current transaction's id. No id is reused within a boot attempt. That ids differ from one attempt to the next is left to chance, and only tested.
- **Delays.** Every retry has a delay before it. Plain delays start at `first_delay` and double up to the cap. Each delay is within your spread of its plain one, and is exactly that with no spread. Whatever is drawn, delays never shrink or exceed the cap. The client asks for one sleep of exactly that length, and sleeps nowhere else. A timer may wake a little late.
- **Addresses.** The client sends only to the addresses in your config, in their order. It gives up only after `tries` transactions for each, and each of those handed its discover to the transport or expired. It ends early only if its task is canceled or the transport is closed. Once a send or a receive returns `:closed`, it fails with `:transport_closed`, with no further call or delay.
- **Your policy.** The client requests only an offer that it read before the current transaction's window closed, and never one that the policy rejects. By then it has requested every offer with a better rank that it read in that window, unless that offer's server is silent and this one's isn't. What's said of ranks, here and under silent servers, is proved for a policy that just computes one from the offer and your own data. One that also logs, waits or calls a port is only tested.
- **Silent servers.** A server counts as silent in a transaction once the wait after a request has ended, if no confirmation or decline of it was read before the expiry. Only an address's last try goes on after that. It never asks a silent server again while an allowed offer from one that isn't silent is unasked. It ends as declined or unconfirmed only once it has requested every allowed offer.

Of a lease:
- **Granting.** A lease runs from a look at the clock just before the confirmed query was sent, for exactly the length in the confirmation, and hadn't ended when the clock was read after that. `is_held` is true exactly when it hasn't been declined or given back and the clock is before its end.
- **Renewing.** Only a confirmation of your own offer renews a lease, and only if it carries the current transaction's id and the clock then shows that neither that transaction nor the old lease has ended. The lease is always the one from the latest confirmation that the client accepted, until it's declined or given back. Your offer never changes. No renewal goes out before halfway, or for an endless lease.
- **Verdicts.** The client never passes over a confirmation or a decline of the latest try that it has read before the transaction's expiry, in the wait or in the delay, even if its task is canceled. It renews the lease or ends it, and a decline always ends it. That it's listening whenever one comes is only tested.
- **Cancels.** Keeping fails with `:canceled` only if the lease hasn't been declined or given back, and a look at the clock after its last wait shows that it hasn't ended. A cancel leaves the latest try to the next keeping, with its transaction, its address and its place among the delays.
- **Over is over.** Keeping a lease that's over fails, and giving it back succeeds, with no query, no sleep and no change to why it's over. After `give_back` it's always over. No renewal or release is started once the clock shows the lease's end.
- **Giving back.** At most one release is sent, to the address where the lease was last confirmed. For a lease that's held, `give_back` succeeds exactly when the transport says `:sent`. That it sends a release at all is only tested.
- **Queries.** Every renewal and release names your machine and your offer, and goes to an address in your config. Its id has a higher number than any before it, from the boot on.
- **Waits.** No time limit outlasts its transaction or the lease, and no sleep outlasts the lease, except that the runtime may add a millisecond or so. A transport that blocks can still delay the news that a lease ran out.
- **Delays.** The client picks a delay before every retry, by the same rules as in a boot, and each renewal starts again from `first_delay`. No retry goes out before the clock shows the end of the wait and the delay that it noted for the last try, in this keeping or an earlier one. That those times stay right from one keeping to the next, and that the retry then goes out promptly, is only tested.
- **A closed transport** is always reported, and that call makes no further use of it.

Of the rest:
- **`Preferences.rank`** puts the server before the version.
- **The demo's UDP transport** returns `:closed` from a send or a receive exactly when its socket does.

The compiler refuses a policy that changes your preference lists, whether they're in a variable of yours or behind a port. It also refuses a copy of a lease.

The proofs rely on Stet's runtime for its clock, sleeps and time limits. They mostly say what the client never does, so these are only tested:
- **That it gets anywhere:** a good confirmation is accepted, in a boot or a renewal, and a healthy fallback server leads to a boot.
- **Its choices:** ties, when it moves on to the next best offer, how many silent servers a timing gets past, and the order and number of a renewal's tries at each address.
- **Its timing:** the window and the confirmation wait last as long as you set, a renewal starts on time, and a cancel is noticed at once.
- **A spread's draws** are even, independent and different on each machine.
- **What it tells you:** the time that `lease.ends()` returns, and the reasons in `:gave_up`.
- **`run_machine` and the demo** fail with the reason if the lease was lost before their work ended, and otherwise give it back, unless the transport fails.
- **The JSON format and the fakes.**

The tests use scripted servers, a faulty transport, and generated servers with several images each. Against those, the client has to send the same queries at the same times as a simple model of it, in tests/model.tests, and hold the same leases. With a spread, the model uses the delays that the client drew, so long as they're in range.
