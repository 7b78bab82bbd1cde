#!/bin/sh
# Collects networks of thousands of events with an optimized build, which checks its own answers.
set -e
stet build bench/main.stet -o tmp/sizes
tmp/sizes 3000
