#!/bin/sh
# Runs a whole season in seconds, milliseconds and microseconds. The digests of its 4,000 gaps were
# recorded before the package was tuned, when every gap was a search of the whole network.
set -e
stet build bench/season.stet -o tmp/season
test "$(tmp/season 1 1)" = "digest f51d78e386d1ee51"
test "$(tmp/season 1 1000)" = "digest 3aa54efe2241a24c"
test "$(tmp/season 1 1000000)" = "digest e61a86b0f7843a9e"
