#!/bin/sh
# Builds and runs each of README.md's examples in a project that adds this package, as a user would.
# It fails if one gets a warning, or silences one.
. ./test/common.sh

package=$(pwd)
cd "$folder"
stet new . tool empty
stet add "$package" local/hugemul
awk '/^```/ { file = /stet/ ? "example_" ++count ".stet" : ""; next } file { print > file }' \
  "$package/README.md"

for example in example_*.stet; do
  { stet check "$example" && stet build "$example" -o example; } > report 2>&1 \
    || { cat report; exit 1; }
  if grep -i -e warning -e 'allow(' report "$example"; then exit 1; fi
  ./example
done
