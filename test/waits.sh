#!/bin/sh
# Times large plans with an optimized build, which checks its own answers and limits.
set -e
stet build bench/waits/main.stet -o tmp/waits
tmp/waits
