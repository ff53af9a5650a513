#!/bin/sh
# Releases README.md's first example as a program of its own, and checks what it prints.
#
# Such a program proves again the claims that it relies on, without our proofs/found/. So this can
# fail while our own proof passes. It takes nearly a minute unless those proofs are in the cache.
set -eu

. test/caller-steps.sh

first_report > "$folder/expected"
first_block stet | release caller
