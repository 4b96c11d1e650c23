#!/bin/sh
# The built client gets through about a second's worth of offers at a gigabit, when all but the
# first are postponed. Searching them again for each request would outlast the transaction.
set -e

mkdir -p tmp
trap 'rm -f tmp/flood.stet' EXIT

cat > tmp/flood.stet <<'END'
import netboot { Address, Config, Image, Offer, Query, Reply, Timing, Transport }
import tasks

const offers = 600_000

// One server, which drops its first request, confirms its last and declines the rest.
type Flood { made: Int = 0, requests: Int = 0, latest: Query? = none }

Flood is Transport {
  fn send(edit self, _to: Address, query: Query) -> Transport.send {
    if query.kind != :discover { @requests += 1 }
    @latest = if @requests == 1 { none } else { query }
    :sent
  }

  fn receive(edit self) -> Transport.receive {
    if @latest is some(query) {
      transaction = query.transaction
      if query.kind is :request(offer) {
        kind: netboot.ReplyKind = if @requests == offers { :confirm } else { :decline }
        return :received(Reply { transaction, kind, offer })
      }

      if @made < offers {
        @made += 1
        image = Image { path: "os.img", version: "{@made}" }
        offer = Offer { server: "alpha", address: :v4(0x0a00_0032), image }
        return :received(Reply { transaction, kind: :offer, offer })
      }
    }

    _ = tasks.sleep(forever)
    :canceled
  }
}

fn main() {
  config = Config {
    client: "node-7",
    broadcast: Address { host: "127.0.0.1", port: 6700 },
    timing: Timing { offer_window: 5s, confirmation_wait: 1s, lifetime: 1m, tries: 1 },
  }

  with Transport = Flood {} {
    Console.print(netboot.boot(config, _ => 0).offer.image.version)
  }
}
END

stet build tmp/flood.stet -o tmp/flood
test "$(timeout 90 tmp/flood)" = 600000
