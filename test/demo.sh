#!/bin/sh
# The demo boots over real UDP sockets, after falling back from broadcasts. It renews its lease
# once, and gives it back.
set -e

mkdir -p tmp
stet build demo/main.stet -o tmp/demo
timeout 60 tmp/demo > tmp/demo.out

diff - tmp/demo.out <<'END'
transaction 1, to 127.255.255.255: discover
transaction 2, to 127.255.255.255: discover
transaction 3, to 127.0.0.1: discover
transaction 3, to 127.0.0.1: request lab-2.1.img
booting lab-2.1.img from rack-1, as 10.0.0.50
transaction 4, to 127.0.0.1: renew 10.0.0.50
transaction 5, to 127.0.0.1: release 10.0.0.50
END
