#!/bin/sh
# Compares the brush's shapes with the plain painter.
. tests/programs/run.sh
both_ways run tests/programs/brushes.stet
