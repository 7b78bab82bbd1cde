#!/bin/sh
# Runs a whole season with 200 rules in pencil, from the tables and by searching. It checks its own
# answers, and ends by comparing every gap between cues with those of a season that had no pencil.
set -e
stet build bench/pencil.stet -o tmp/pencil
tmp/pencil 1000
tmp/pencil 1000000
