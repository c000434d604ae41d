#!/bin/sh
# Checks that digging up a large drawing takes about as long as loading it.
. tests/programs/run.sh
run tests/programs/digs.stet
