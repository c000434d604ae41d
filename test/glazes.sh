#!/bin/sh
# Checks that marks which arrive beneath many translucent ones are painted in good time.
set -e
folder=$(mktemp -d)
trap 'rm -rf "$folder"' EXIT
stet build tests/glazes.stet -o "$folder/glazes"
"$folder/glazes"
