#!/bin/sh
# Runs the built program, $PROGRAM, in an empty folder.
set -eu

"$PROGRAM" > report
grep -q '^1000000 trips' report

"$PROGRAM" --help | grep -q usage
