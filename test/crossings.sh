#!/bin/sh
# Checks that no picture is paid for twice, on random links that lose nothing.
set -e
folder=$(mktemp -d)
trap 'rm -rf "$folder"' EXIT
stet build tests/crossings.stet -o "$folder/crossings"
"$folder/crossings" 5000
