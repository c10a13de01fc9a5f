#!/bin/sh
# Writes and reads numbers of up to 41 million digits, with and without lines, on the real vector
# instructions, at both widths, and on real threads. It also times short numbers under a long converter.
set -e

folder=$(mktemp -d)
trap 'rm -rf "$folder"' EXIT

stet build checks/decimal.stet -o "$folder/wide"
"$folder/wide"
stet build checks/decimal.stet --no-avx512 -o "$folder/narrow"
"$folder/narrow"
