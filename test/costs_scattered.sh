#!/bin/sh
# Holds a link to its limits on bytes and rounds, on a long drawing whose points are scattered.
. tests/programs/run.sh
run tests/programs/costs.stet scattered
