#!/bin/sh
# The other tests run vector code a lane at a time, on one thread. This runs the real instructions, at
# both widths and on real threads, on up to ten million digits. The benchmark fails if any of its
# products is wrong.
set -e

folder=$(mktemp -d)
trap 'rm -rf "$folder"' EXIT

stet build bench/main.stet -o "$folder/wide"
"$folder/wide" 10000000
stet build bench/main.stet --no-avx512 -o "$folder/narrow"
"$folder/narrow" 10000000
