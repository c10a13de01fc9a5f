#!/bin/sh
# Measures the peak memory of long products and conversions on real threads, against what was announced.
. ./test/common.sh

build checks/memory.stet
for way in longest sliced kept into writing reading converter writing_lines reading_lines; do
  STET_CORES=4 "$program" "$way"
done
