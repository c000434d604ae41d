#!/bin/sh
# Compares the brush's shapes with the plain painter.
. test/programs/run.sh
both_ways run test/programs/brushes.stet
