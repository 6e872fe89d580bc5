#!/bin/sh
# Times searches that should cost about the same, in an optimized build.
set -e
mkdir -p tmp
stet build bench/ratios.stet -o tmp/ratios
tmp/ratios
