#!/bin/sh
# A program whose policy changes its preference lists doesn't build.
set -e

mkdir -p tmp
trap 'rm -f tmp/policy.stet' EXIT

# Builds a program whose policy runs this statement before it ranks an offer.
build_with() {
  cat > tmp/policy.stet <<END
import netboot { Address, Config, Preferences, Query, Transport }

type Unplugged {}

Unplugged is Transport {
  fn send(self, _to: Address, _query: Query) -> Transport.send { :failed }
  fn receive(self) -> Transport.receive { :closed }
}

// A program may keep its lists behind a port.
port Lists {
  has(server: Str) readonly -> Bool
  add(server: Str)
}

shared type SharedLists { servers: List<Text> = [] }

SharedLists is Lists {
  fn has(self, server: Str) -> Bool { @servers.has(server) }
  fn add(edit self, server: Str) { @servers.push(server) }
}

fn main() {
  var preferences = Preferences {}
  preferences.servers.push("alpha")
  config = Config { client: "node-7", broadcast: Address { host: "127.0.0.1", port: 6700 } }
  with Transport = Unplugged {}, Lists = SharedLists {} {
    Lists.add("alpha")
    _ = netboot.boot(config, offer => {
      $1
      preferences.rank(offer)
    })
  }
}
END
  stet build tmp/policy.stet --dev -o tmp/policy > tmp/policy.out 2>&1
}

build_with 'if preferences.servers.is_empty() or not Lists.has(offer.server) { return none }' \
  || { cat tmp/policy.out; exit 1; }

# Expects the compiler to refuse this statement, with this error.
expect_refused() {
  if build_with "$1"; then
    echo "a policy was allowed to run $1"
    exit 1
  fi
  grep -q "$2" tmp/policy.out
}

expect_refused 'preferences.servers.push(offer.server)' capture-edited
expect_refused 'preferences.versions.clear()' capture-edited
expect_refused 'Lists.add(offer.server)' effect-not-allowed
