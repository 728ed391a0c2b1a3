#!/bin/bash
# Runs the demo that README.md shows. The test runner sets PROGRAM and PORT.
set -e
"$(dirname "$0")/../demo/run.sh" "$PROGRAM" "$PORT" > output
cat output
[ "$(grep -c '^status released$' output)" = 3 ]
grep -q '^delay [0-9]* behind uplink leeds$' output
grep -q '^delay [0-9]* not_ready york$' output
