#!/bin/sh
# Runs the built program with no terminal, on command lines that end before it needs one.
set -eux
mkdir job
cd job

code=0
"$PROGRAM" oak.json elm.json </dev/null >../out 2>../errors || code=$?
test "$code" = 2
grep -q "too many arguments" ../errors
test ! -s ../out

"$PROGRAM" --help </dev/null >../out 2>../errors
grep -qxF "usage: pruning [FILE]" ../out
test ! -s ../errors

# Neither wrote a file.
test -z "$(ls -A)"
