#!/bin/sh
# Runs every width of piece, every count of primes and the fullest columns on the real vector
# instructions, at both widths, and on real threads. It fails if any product is wrong.
set -e

folder=$(mktemp -d)
trap 'rm -rf "$folder"' EXIT

stet build checks/shapes.stet -o "$folder/wide"
"$folder/wide"
stet build checks/shapes.stet --no-avx512 -o "$folder/narrow"
"$folder/narrow"
