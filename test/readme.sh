#!/bin/sh
# In a new project that adds the package, README.md's program prints what the page says that it
# does, and its test passes.
set -e

package=$PWD
project=$(mktemp -d)
trap 'rm -rf "$project"' EXIT

# Prints the nth fenced block of the page.
block() {
  awk -v wanted="$1" '/^```/ { fences++; next } fences == 2 * wanted - 1' "$package/README.md"
}

cd "$project"
stet new . tool empty > /dev/null
stet add "$package" lab/netboot > /dev/null
echo '  may use Clock, Random, tasks' >> package.stet
block 1 > src/main.stet
block 3 > src/main.tests

stet build --dev -o program
timeout 60 ./program > printed
block 2 | diff - printed
stet test
