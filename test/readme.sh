#!/bin/sh
# Builds and runs each of README.md's examples in a project that adds this package, as a user would.
# It fails if one gets a warning, silences one, or doesn't print the text block that follows it.
. ./test/common.sh

package=$(pwd)
cd "$folder"
stet new . tool empty
stet add "$package" local/hugemul
awk '
  /^```stet/ { file = "example_" ++count ".stet"; next }
  /^```text/ { file = "example_" count ".stet.out"; next }
  /^```/ { file = "" }
  file { print > file }
' "$package/README.md"

for example in example_*.stet; do
  { stet check "$example" && stet build "$example" -o example; } > report 2>&1 \
    || { cat report; exit 1; }
  if grep -i -e warning -e 'allow(' report "$example"; then exit 1; fi
  ./example > printed
  if [ -f "$example.out" ]; then diff "$example.out" printed; fi
done
