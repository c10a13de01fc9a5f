#!/bin/sh
# Checks and times conversions in lines of 100, of up to 100 million digits. It fails if one takes over
# half as long again as without lines. It needs a quiet machine and about two minutes, so the gate
# leaves it out. Run it from the project's top.
. ./test/common.sh

run bench/lines.stet 100000000
