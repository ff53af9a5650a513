#!/bin/sh
# Checks that every claim is proved by the ordinary search, with no cache and no saved proofs. Run
# it from the project's top.
#
# A caller's release has neither, and its search can differ from ours. So a claim that needs
# `--thorough` here may stop a caller from shipping. Give it a step or a lemma.
set -eu

folder=$(mktemp -d)
trap 'rm -rf "$folder"' EXIT

git ls-files '*.stet' | tar -cf - -T - | tar -xf - -C "$folder"
cd "$folder"
stet prove --fresh
