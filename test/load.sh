#!/bin/sh
# Checks each of the 10,412 products of bench/load.stet, which go up to 100 million digits.
. ./test/common.sh

run bench/load.stet --check
