#!/bin/sh
# Times kept factors under plans for longer operands, on one thread and on several. It fails if one
# takes over twice as long as a fresh product.
set -e

folder=$(mktemp -d)
trap 'rm -rf "$folder"' EXIT

stet build checks/kept.stet -o "$folder/kept"
"$folder/kept"
