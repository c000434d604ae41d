#!/bin/sh
# Checks that no picture is paid for twice, on random links that lose nothing.
. tests/programs/run.sh
run tests/programs/random_links.stet crossing 5000
