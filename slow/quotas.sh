#!/bin/sh
# Runs test/largest.py on an account that's filled to its quotas of markers and periods. It takes
# about five minutes. Run it in an empty folder, with PROGRAM and PORT set.
set -e
exec "$(dirname "$0")/../test/largest.py" --full
