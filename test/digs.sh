#!/bin/sh
# Checks that digging up a large drawing takes about as long as loading it.
set -e
folder=$(mktemp -d)
trap 'rm -rf "$folder"' EXIT
stet build tests/digs.stet -o "$folder/digs"
"$folder/digs"
