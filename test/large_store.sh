#!/bin/sh
# Builds the benchmark, which fills a store of a million slots and checks every answer.
set -e
mkdir -p tmp
stet build bench/main.stet --quiet -o tmp/bench-test
tmp/bench-test 20
