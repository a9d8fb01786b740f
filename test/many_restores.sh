#!/bin/sh
# Voids and restores one gift thousands of times on the built server, with the longest reasons.
exec node "$(dirname "$0")/support/many_restores.mjs" "$PROGRAM"
