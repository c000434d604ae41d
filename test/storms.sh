#!/bin/sh
# Plays links through random losses, repeats, delays and restarts.
. test/programs/run.sh
run test/programs/random_links.stet storm 5000
run test/programs/random_links.stet storm_with_earlier_release 5000
