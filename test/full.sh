#!/bin/sh
# Fills the built server's memory, starting with no data.
cd "$(dirname "$0")" || exit
exec python3 -B full.py "$PROGRAM"
