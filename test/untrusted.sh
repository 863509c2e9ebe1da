#!/bin/sh
# Some things that build here, such as `atomic`, would make every user grant the package full trust.
set -eu

package=$PWD
scratch=$(mktemp -d)
trap 'rm -rf "$scratch"' EXIT

stet new "$scratch/user" tool empty
cd "$scratch/user"
stet add "$package" local/predlocks
