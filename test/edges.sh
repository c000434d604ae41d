#!/bin/sh
# Plays histories at the edges of what the types allow. It's built twice, since the vector code
# differs with and without AVX-512.
set -e
folder=$(mktemp -d)
trap 'rm -rf "$folder"' EXIT
for option in "" --no-avx512; do
  stet build tests/edges.stet $option -o "$folder/edges"
  "$folder/edges"
done
