#!/bin/sh
# Rebuilds two million messages of each shape, about a gigabyte each, through a pipe.
set -eu

for shape in office chain ring; do
  "$PROGRAM" make-up 2000000 --shape "$shape" | "$PROGRAM" rebuild --show trees 2> "$shape" |
    LC_ALL=C grep -c -e 'read m' -e 'skip m' > rows
  cat "$shape"
  [ "$(cat rows)" = 2000000 ]
done

grep -q '^2,000,000 messages in ' office
grep -q '^2,000,000 messages in 1 conversation: .* 0 missing, 0 loops cut$' chain
grep -q '^2,000,000 messages in 1 conversation: .* 0 missing, 1 loop cut$' ring
