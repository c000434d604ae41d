#!/bin/sh
# Holds a link to its limits on bytes, rounds and time, on drawings of full size.
. test/programs/run.sh
run test/programs/costs.stet
