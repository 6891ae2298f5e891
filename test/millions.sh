#!/bin/sh
# Rebuilds two million messages of each shape, about a gigabyte each, through a pipe or a file.
set -eu

for shape in office chain ring; do
  "$PROGRAM" make-up 2000000 --shape "$shape" | "$PROGRAM" rebuild --show trees 2> "$shape" |
    LC_ALL=C grep -c -e 'read m' -e 'skip m' > rows
  cat "$shape"
  [ "$(cat rows)" = 2000000 ]
done

grep -q '^2,000,000 messages in ' office
grep -q '^2,000,000 messages in 1 conversation: .* 0 missing, 0 loops cut$' chain
grep -q '^2,000,000 messages in 1 conversation: .* 0 missing, 1 loop cut$' ring

# A file is read on all cores, and a mistake in it is still reported by its line.
"$PROGRAM" make-up 2000000 --shape mixed > case
"$PROGRAM" rebuild case | cksum > from_file
cat case | "$PROGRAM" rebuild --threads 1 | cksum | cmp - from_file

head -n 1 case > first
cat first >> case
"$PROGRAM" rebuild case > out 2> errors && exit 1
grep -q "line $(wc -l < case | tr -d ' '): the message at line 1 already" errors
[ ! -s out ]
rm case
