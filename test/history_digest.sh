#!/bin/sh
# Plays random deep histories. The digest comes from the version before tuning, which never dropped a
# layer.
# When an answer changes on purpose, get deep_*.sh to pass first, and then take the new digest.
. tests/programs/run.sh
both_ways expect_output a59486e6493ffe89 run tests/programs/history_digest.stet 1000
