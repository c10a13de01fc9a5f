#!/bin/sh
# Runs every width of piece, every count of primes and the fullest columns on the real vector
# instructions, at both widths, and on real threads. It fails if any product is wrong.
. ./test/common.sh

run_at_both_widths checks/shapes.stet
