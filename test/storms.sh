#!/bin/sh
# Plays links through random losses, repeats, delays and restarts.
set -e
folder=$(mktemp -d)
trap 'rm -rf "$folder"' EXIT
stet build tests/storms.stet -o "$folder/storms"
"$folder/storms" 5000
