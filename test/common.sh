# What the scripts in test/ and slow/ share. Each reads this from the project's top, and then stops at
# its first failure. With no #! line, this isn't run as a test itself.
set -e

folder=$(mktemp -d)
trap 'rm -rf "$folder"' EXIT
program="$folder/program"

# Builds a file as $program, with any flags that follow it.
build() {
  stet build "$@" -o "$program"
}

# Builds a file, and runs it with the arguments that follow it.
run() {
  build "$1"
  shift
  "$program" "$@"
}

# The same, and then again without AVX-512.
run_at_both_widths() {
  run "$@"
  build "$1" --no-avx512
  shift
  "$program" "$@"
}
