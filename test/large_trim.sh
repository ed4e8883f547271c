#!/bin/sh
# Trims a store of a million objects down to 1,000, and checks its save and its old handles.
set -e
mkdir -p tmp
stet build bench/trim.stet --quiet -o tmp/trim-test
tmp/trim-test
