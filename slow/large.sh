#!/bin/sh
# Runs test/large.py at its full size, on the built program $PROGRAM. That can take over a minute.
exec python3 "$(dirname "$0")/../test/large.py" 50000
