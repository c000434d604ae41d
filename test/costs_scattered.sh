#!/bin/sh
# Holds a link to its limits on bytes and rounds, on a long drawing whose points are scattered.
. test/programs/run.sh
run test/programs/costs.stet scattered
