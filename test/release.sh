#!/bin/sh
# Releases README.md's first example as a program of its own, and checks what it prints.
#
# Such a program proves again the claims that it relies on, without our proofs/found/. So this can
# fail while our own proof passes. It takes nearly a minute unless those proofs are in the cache.
set -eu

package=$PWD
folder=$(mktemp -d)
trap 'rm -rf "$folder"' EXIT

first_block() {
  awk -v fence='```'"$1" '$0 == fence { inside = 1; next } inside && /^```/ { exit } inside' \
    "$package/README.md"
}

stet new "$folder/caller" tool empty
cd "$folder/caller"
stet add "$package" local/lendlock
first_block stet > src/main.stet
stet release

out/main > "$folder/printed"
{ first_block text; echo; } | diff - "$folder/printed"
