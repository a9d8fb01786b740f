#!/bin/sh
# Sends the built server a large appeal's gifts, from eight desks at once.
exec node "$(dirname "$0")/support/busy_day.mjs" "$PROGRAM"
