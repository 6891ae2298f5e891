#!/bin/sh
# Checks what only real files show: a named pipe as input, and a full disk as output.
set -eu

mkfifo pipe
printf 'message a\n' > pipe &
"$PROGRAM" rebuild pipe --show list > list
[ "$(cat list)" = a ]

[ -e /dev/full ] || exit 0
code=0
"$PROGRAM" make-up 100 | "$PROGRAM" rebuild > /dev/full 2> errors || code=$?
cat errors
[ "$code" = 3 ]
grep -q 'the output is incomplete' errors
