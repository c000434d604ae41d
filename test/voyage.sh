#!/bin/sh
# Runs the benchmark, which fails unless every order of arrival gives the same picture.
set -e
folder=$(mktemp -d)
trap 'rm -rf "$folder"' EXIT
stet build bench/main.stet -o "$folder/bench"
"$folder/bench" 100000
