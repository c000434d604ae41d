#!/bin/sh
# Holds a link to its limits on bytes, rounds and time, on drawings of full size.
. tests/programs/run.sh
run tests/programs/costs.stet
