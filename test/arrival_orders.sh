#!/bin/sh
# Runs the benchmark that fails unless every order of arrival gives the same picture.
. test/programs/run.sh
run bench/arrival_orders.stet 100000
