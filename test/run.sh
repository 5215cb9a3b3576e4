#!/bin/sh
# Tries the built program, $PROGRAM.
set -e

"$PROGRAM" --help | grep -q usage
