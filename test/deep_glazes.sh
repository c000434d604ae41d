#!/bin/sh
# Compares deep histories of translucent marks with the plain painter.
. tests/programs/run.sh
both_ways run tests/programs/deep.stet glazes
