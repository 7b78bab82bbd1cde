#!/bin/sh
# Runs whole seasons that clear stale pencil each night. They check a sample of the gaps between
# cues, and that no rule is left in the morning where each one repeats an inked rule.
set -e
stet build bench/stale.stet -o tmp/stale
tmp/stale repeated 1000
tmp/stale repeated 1000000
tmp/stale near 1000
