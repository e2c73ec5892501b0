#!/bin/sh
# Runs 20 million events through each accumulator in three orders, and recovers, saves, restores
# and pools rankings of a million keys, in an optimized build.
set -e
stet build bench/main.stet -o tmp/bench
tmp/bench
