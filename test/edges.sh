#!/bin/sh
# Plays histories at the edges of what the types allow.
. tests/programs/run.sh
both_ways run tests/programs/edges.stet
