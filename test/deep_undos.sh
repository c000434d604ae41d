#!/bin/sh
# Compares deep histories of marks and undos with the plain painter.
. test/programs/run.sh
both_ways run test/programs/deep.stet undos
