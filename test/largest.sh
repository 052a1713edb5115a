#!/bin/sh
# Fills a stay to its limits on the built server, starting with no data.
cd "$(dirname "$0")" || exit
exec python3 -B largest.py "$PROGRAM"
