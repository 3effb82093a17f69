#!/bin/sh
# Runs the built program, $PROGRAM, in an empty folder.
set -eu

"$PROGRAM" > report
grep -q 'for training  1,000,000' report

"$PROGRAM" --help | grep -q usage
