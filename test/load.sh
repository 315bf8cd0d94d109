#!/bin/sh
# Checks the ticket's load against the checksums that the package printed as a plain binary tree.
# They cover every pick, total and old weight. Tests don't use vector instructions, so this also
# tries those, at both widths where the processor has them.
set -eu

expected='catalog 16341594398351289584
log 13356349676945756458'

folder=$(mktemp -d)
trap 'rm -r "$folder"' EXIT

for option in '' --no-avx512; do
  stet build bench/load.stet $option -o "$folder/load"
  [ "$("$folder/load")" = "$expected" ]
done
