#!/bin/sh
# Checks that no picture is paid for twice, on random links that lose nothing.
. test/programs/run.sh
run test/programs/random_links.stet crossing 5000
