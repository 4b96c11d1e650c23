#!/bin/sh
# A program can't keep a copy of a lease, which would still be held once the lease was over.
set -e

mkdir -p tmp
trap 'rm -f tmp/spare.stet' EXIT

# Checks a program that sets this value aside before it gives its lease back.
check_with() {
  cat > tmp/spare.stet <<END
import netboot { Lease }

pub fn leave(edit lease: Lease) -> Bool {
  spare = $1
  lease.give_back()
  $2
}
END
  stet check tmp/spare.stet > tmp/spare.out 2>&1
}

check_with 'copy lease.offer' 'spare == lease.offer' || { cat tmp/spare.out; exit 1; }

if check_with 'copy lease' 'spare.is_held()'; then
  echo "a lease was copied"
  exit 1
fi
grep -q unique tmp/spare.out
