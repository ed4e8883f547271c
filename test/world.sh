#!/bin/sh
# Runs the game's world at full size. The checksum is what the package gave before it was tuned.
set -e
mkdir -p tmp
stet build bench/world.stet --quiet -o tmp/world-test
test "$(tmp/world-test)" = 5112944786d80b16
