#!/bin/sh
# Demand from a pipe is refused in plain words, and not read in part.
set -e

printf 'cable,parent,limit_w,milliohms\na,,1,1\n' > cables
printf 'site,cable,watts,priority\n' > sites
mkfifo demand

code=0
"$PROGRAM" cables demand sites > out 2> err || code=$?
test "$code" = 2
test ! -s out
grep -q 'the demand must be a regular file' err
