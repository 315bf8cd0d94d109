#!/bin/sh
# Runs bench/load.stet, which picks from and edits a catalog and a log of a million entries each,
# and checks that its answers haven't changed. The checksums cover every pick, total and old weight.
# They came from a much simpler implementation, so don't update them to match a change. Tests don't
# use vector instructions, so this also tries those, at both widths where the processor has them.
set -eu

expected='catalog 16341594398351289584
log 13356349676945756458'

folder=$(mktemp -d)
trap 'rm -r "$folder"' EXIT

for option in '' --no-avx512; do
  stet build bench/load.stet $option -o "$folder/load"
  [ "$("$folder/load")" = "$expected" ]
done
