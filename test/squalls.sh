#!/bin/sh
# Plays random deep histories. The digest comes from the version before tuning, which never dropped a
# layer. It's built twice, since the vector code differs with and without AVX-512.
# When an answer changes on purpose, get deep.sh to pass first, and then take the new digest.
set -e
folder=$(mktemp -d)
trap 'rm -rf "$folder"' EXIT
for option in "" --no-avx512; do
  stet build bench/squalls.stet $option -o "$folder/squalls"
  test "$("$folder/squalls" 1000)" = a59486e6493ffe89
done
