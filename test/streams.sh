#!/bin/sh
# Checks what only real files show: a named pipe as input, and a closed pipe or a full disk as output.
set -eu

mkfifo pipe
printf 'message a\n' > pipe &
"$PROGRAM" rebuild pipe --show list > list
[ "$(cat list)" = a ]

# A reader that stops early ends it quietly.
"$PROGRAM" make-up 50000 > many
{ code=0; "$PROGRAM" rebuild many 2> errors || code=$?; echo "$code" > code; } | head -n 1 > first
[ "$(cat code)" = 141 ] && [ ! -s errors ] || exit 1

[ -e /dev/full ] || exit 0
code=0
"$PROGRAM" make-up 100 | "$PROGRAM" rebuild > /dev/full 2> errors || code=$?
cat errors
[ "$code" = 3 ]
grep -q 'the output is incomplete' errors
