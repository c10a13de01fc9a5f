#!/bin/sh
# Checks each of the 10,412 products of bench/load.stet, which go up to 100 million digits.
set -e

folder=$(mktemp -d)
trap 'rm -rf "$folder"' EXIT

stet build bench/load.stet -o "$folder/load"
"$folder/load" --check
