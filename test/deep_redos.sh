#!/bin/sh
# Compares deep histories that also have redos with the plain painter.
. tests/programs/run.sh
both_ways run tests/programs/deep.stet redos
