#!/bin/sh
# Runs test/drawn_speed.stet at full size, which takes a few minutes.
set -e
cd "$(dirname "$0")/.."
stet build test/drawn_speed.stet -o tmp/drawn_speed
tmp/drawn_speed 1048576
