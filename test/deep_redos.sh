#!/bin/sh
# Compares deep histories that also have redos with the plain painter.
. test/programs/run.sh
both_ways run test/programs/deep.stet redos
