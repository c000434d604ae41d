#!/bin/sh
# Runs the long voyage. The digest covers every returned area, its pixels and the saved bytes. It
# comes from the version before tuning, which painted and kept every piece of every mark.
# When an answer changes on purpose, get deep_*.sh to pass first, and then take the new digest.
. tests/programs/run.sh
expect_output 25daf8b2a7ba339c run bench/voyage/main.stet 100000 check
