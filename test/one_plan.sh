#!/bin/sh
# Times jobs of short products under a plan for long ones. It fails if one takes over a second.
set -e

folder=$(mktemp -d)
trap 'rm -rf "$folder"' EXIT

stet build checks/one_plan.stet -o "$folder/one_plan"
"$folder/one_plan"
