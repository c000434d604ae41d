#!/bin/sh
# Plays links through random losses, repeats, delays and restarts.
. tests/programs/run.sh
run tests/programs/random_links.stet storm 5000
run tests/programs/random_links.stet storm_with_earlier_release 5000
