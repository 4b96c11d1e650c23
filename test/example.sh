#!/bin/sh
# README.md and the demo work under a lease with the very lines that tests/example.tests tries.
set -e

mkdir -p tmp

lines_of() {
  sed -n '/offer = copy lease.offer/,/lease.give_back()/p' "$1" | sed 's/^ *//'
}

lines_of tests/example.tests > tmp/example.out
grep -q 'lease.keep()' tmp/example.out
lines_of README.md | diff tmp/example.out -
lines_of demo/main.stet | diff tmp/example.out -
