#!/bin/sh
# Times kept factors under plans for longer operands, on one thread and on several. It fails if one
# takes over twice as long as a fresh product.
. ./test/common.sh

run checks/kept.stet
