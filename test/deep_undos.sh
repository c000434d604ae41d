#!/bin/sh
# Compares deep histories of marks and undos with the plain painter.
. tests/programs/run.sh
both_ways run tests/programs/deep.stet undos
