#!/bin/sh
# Checks and times conversions of up to a billion digits. It fails if one takes over 30 products' time
# to write, or 15 to read. It needs a quiet machine, 8 GB and about two minutes, so the gate leaves it
# out. Run it from the project's top.
. ./test/common.sh

run bench/decimal.stet 1000000000
