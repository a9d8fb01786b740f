#!/bin/sh
# Sends the built server the largest imports, and kills it during one.
exec node "$(dirname "$0")/support/large_import.mjs" "$PROGRAM"
