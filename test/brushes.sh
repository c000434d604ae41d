#!/bin/sh
# Compares the brush's shapes with the plain painter. It's built twice, since the vector code differs
# with and without AVX-512.
set -e
folder=$(mktemp -d)
trap 'rm -rf "$folder"' EXIT
for option in "" --no-avx512; do
  stet build tests/brushes.stet $option -o "$folder/brushes"
  "$folder/brushes"
done
