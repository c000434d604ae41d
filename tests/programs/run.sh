# The scripts in test/ source this, to build and run programs that are too slow unless optimized.
set -e
folder=$(mktemp -d)
trap 'rm -rf "$folder"' EXIT
build_option=

# run SOURCE [ARGUMENT...]
run() {
  stet build "$1" $build_option -o "$folder/program" >&2
  shift
  "$folder/program" "$@"
}

# expect_output TEXT COMMAND...
expect_output() {
  expected=$1
  shift
  "$@" > "$folder/output"
  echo "$expected" | diff - "$folder/output"
}

# both_ways COMMAND...
# Runs it with and without AVX-512, since the vector code differs.
both_ways() {
  for build_option in --no-avx512 ""; do "$@"; done
}
