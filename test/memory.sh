#!/bin/sh
# Measures the peak memory of long products and conversions on real threads, against what was announced.
set -e

folder=$(mktemp -d)
trap 'rm -rf "$folder"' EXIT

stet build checks/memory.stet -o "$folder/memory"
for way in longest sliced kept into writing reading converter writing_lines reading_lines; do
  STET_CORES=4 "$folder/memory" "$way"
done
