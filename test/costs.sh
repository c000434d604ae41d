#!/bin/sh
# Holds a link to its limits on bytes, rounds and time, on drawings of full size.
set -e
folder=$(mktemp -d)
trap 'rm -rf "$folder"' EXIT
stet build tests/costs.stet -o "$folder/costs"
"$folder/costs"
