#!/bin/sh
# A Timing with a spread outside 0 to 50 is refused, by the compiler or by a panic. With a good one,
# the built client gets through its retries on the real clock and real random numbers.
set -e

mkdir -p tmp
trap 'rm -f tmp/spread.stet' EXIT

# Builds a program that boots with this spread, and prints how many tries failed.
build_with() {
  cat > tmp/spread.stet <<END
import netboot { Address, Config, Query, Timing, Transport }

type Unplugged {}

Unplugged is Transport {
  fn send(self, _to: Address, _query: Query) -> Transport.send { :failed }
  fn receive(self) -> Transport.receive { :closed }
}

fn main() {
  config = Config {
    client: "node-7",
    broadcast: Address { host: "127.0.0.1", port: 6700 },
    timing: Timing { tries: 20, first_delay: 10ms, max_delay: 40ms, spread: $1 },
  }

  with Transport = Unplugged {} {
    _ = netboot.boot(config, _ => 0) catch :gave_up(tries) {
      return Console.print("{tries.size}")
    }
  }
}
END
  stet build tmp/spread.stet --dev -o tmp/spread > tmp/spread.out 2>&1
}

build_with 'Env.args()[0].to_int() else panic("not a number")' || { cat tmp/spread.out; exit 1; }
for spread in 0 50; do
  test "$(timeout 60 tmp/spread $spread)" = 20
done

for spread in -1 51; do
  if timeout 60 tmp/spread $spread > tmp/spread.out 2>&1; then
    echo "a program ran with a spread of $spread"
    exit 1
  fi
  grep -q Spread tmp/spread.out
done

for spread in -1 51; do
  if build_with $spread; then
    echo "a program was built with a spread of $spread"
    exit 1
  fi
  grep -q Spread tmp/spread.out
done
