#!/bin/sh
# Plays histories at the edges of what the types allow.
. test/programs/run.sh
both_ways run test/programs/edges.stet
