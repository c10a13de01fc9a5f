#!/bin/sh
# Checks and times conversions of up to a billion digits. It fails if one takes over 30 products' time
# to write, or 15 to read. It needs a quiet machine, 8 GB and about two minutes, so the gate leaves it
# out. Run it from the project's top.
set -e

folder=$(mktemp -d)
trap 'rm -rf "$folder"' EXIT

stet build bench/decimal.stet -o "$folder/decimal"
"$folder/decimal" 1000000000
