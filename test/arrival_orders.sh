#!/bin/sh
# Runs the benchmark that fails unless every order of arrival gives the same picture.
. tests/programs/run.sh
run bench/arrival_orders.stet 100000
