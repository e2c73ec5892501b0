#!/bin/sh
# Runs 20 million events through each accumulator in three orders, in an optimized build.
set -e
stet build bench/main.stet -o tmp/bench
tmp/bench
