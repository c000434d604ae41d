#!/bin/sh
# Checks that marks which arrive beneath many translucent ones are painted in good time.
. test/programs/run.sh
run test/programs/glazes.stet
