#!/bin/sh
# Starts the built server on data that an earlier release saved.
exec node "$(dirname "$0")/support/earlier_data.mjs" "$PROGRAM"
