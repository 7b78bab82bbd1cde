#!/bin/sh
# Collects long lines of work with an optimized build, which checks how many constraints are left.
set -e
stet build bench/lines.stet -o tmp/lines
tmp/lines 30
