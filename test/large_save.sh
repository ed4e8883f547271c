#!/bin/sh
# Saves and loads a million objects with side values, and checks the size and every answer.
set -e
mkdir -p tmp
stet build bench/save.stet --quiet -o tmp/save-test
tmp/save-test
