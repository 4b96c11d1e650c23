#!/bin/sh
# A program whose policy changes its preference lists doesn't build.
set -e

mkdir -p tmp
trap 'rm -f tmp/policy.stet' EXIT

# Builds a program whose policy runs this statement before it ranks an offer.
build_with() {
  cat > tmp/policy.stet <<END
import netboot { Address, Config, Preferences, Query, Transport }

type Unplugged {}

Unplugged is Transport {
  fn send(self, _to: Address, _query: Query) -> Transport.send { :failed }
  fn receive(self) -> Transport.receive { :closed }
}

fn main() {
  var preferences = Preferences {}
  preferences.servers.push("alpha")
  config = Config { client: "node-7", broadcast: Address { host: "127.0.0.1", port: 6700 } }
  with Transport = Unplugged {} {
    _ = netboot.boot(config, offer => {
      $1
      preferences.rank(offer)
    })
  }
}
END
  stet build tmp/policy.stet --dev -o tmp/policy > tmp/policy.out 2>&1
}

build_with 'if preferences.servers.is_empty() { return none }' || { cat tmp/policy.out; exit 1; }

for change in 'preferences.servers.push(offer.server)' 'preferences.versions.clear()'; do
  if build_with "$change"; then
    echo "a policy was allowed to run $change"
    exit 1
  fi
  grep -q 'capture-edited' tmp/policy.out
done
