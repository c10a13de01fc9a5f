#!/bin/sh
# Writes and reads numbers of up to 41 million digits, with and without lines, on the real vector
# instructions, at both widths, and on real threads. It also times short numbers under a long converter.
. ./test/common.sh

run_at_both_widths checks/decimal.stet
