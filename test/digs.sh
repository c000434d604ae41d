#!/bin/sh
# Checks that digging up a large drawing takes about as long as loading it.
. test/programs/run.sh
run test/programs/digs.stet
