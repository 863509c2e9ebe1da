#!/bin/sh
# Follows the README's first program in an empty folder, and then proves both of its examples there.
# A user's prover goes over the package's claims again, and has refused some that passed here. Run
# it from the top.
set -eu

package=$PWD
scratch=$(mktemp -d)
trap 'rm -rf "$scratch"' EXIT

# Takes a language, and which of the README's blocks in that language to print.
block() {
  awk -v fence="\`\`\`$1" -v wanted="$2" '
    $0 == fence { inside = (++count == wanted); next }
    /^```/ { inside = 0 }
    inside' "$package/README.md"
}

mkdir "$scratch/user"
cd "$scratch/user"
block sh 1 | sed 's|PATH/TO/PREDLOCKS|"$1"|' > ../commands.sh
sh -e ../commands.sh "$package"
block stet 1 > src/main.stet
stet run > ../printed
block text 1 | diff - ../printed

block stet 2 >> src/main.stet
stet prove
stet prove deps
