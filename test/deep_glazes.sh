#!/bin/sh
# Compares deep histories of translucent marks with the plain painter.
. test/programs/run.sh
both_ways run test/programs/deep.stet glazes
