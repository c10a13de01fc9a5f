#!/bin/sh
# Fills the columns of the planner's shapes for up to 800 million digits. It takes 8 GB and about a
# minute, so the gate leaves it out. Run it from the project's top.
. ./test/common.sh

run checks/shapes.stet --longest
