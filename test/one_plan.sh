#!/bin/sh
# Times jobs of short products under a plan for long ones. It fails if one takes over a second.
. ./test/common.sh

run checks/one_plan.stet
