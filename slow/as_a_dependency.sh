#!/bin/sh
# Proves the README's example in a new project that has added this package. A user's prover goes
# over the package's claims again, and has refused some that passed here. Run it from the top.
set -eu

package=$PWD
scratch=$(mktemp -d)
trap 'rm -rf "$scratch"' EXIT

stet new "$scratch/user" tool empty
cd "$scratch/user"
stet add "$package" local/predlocks
echo "  may use tasks" >> package.stet
rm -f src/main.tests
awk '/^```stet/ { inside = 1; next } /^```/ { inside = 0 } inside' "$package/README.md" > src/main.stet

stet run | grep -F "request 1 holds {day: 210, kind: beach}"
stet prove
stet prove deps
