#!/bin/sh
# The other tests run vector code a lane at a time, on one thread. This runs the real instructions, at
# both widths and on real threads, on up to ten million digits. The benchmark fails if any of its
# products is wrong.
. ./test/common.sh

run_at_both_widths bench/main.stet 10000000
