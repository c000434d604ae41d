#!/bin/sh
# Checks that marks which arrive beneath many translucent ones are painted in good time.
. tests/programs/run.sh
run tests/programs/glazes.stet
