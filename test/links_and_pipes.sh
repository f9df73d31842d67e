#!/bin/sh
# Tries the built program, $PROGRAM, in an empty folder.
set -eu

mkdir jan
echo 'a b c d e f' > jan/first
"$PROGRAM" index init
"$PROGRAM" index import jan jan
test "$("$PROGRAM" index list)" = 'unreviewed jan/first'

# A link or a pipe refuses its batch.
mkdir linked piped
ln -s ../jan/first linked/link
mkfifo piped/pipe
for batch in linked piped; do
  if "$PROGRAM" index import $batch $batch 2> err; then exit 1; fi
  grep -q "isn't an ordinary file" err
done

# With a dot, they're only skipped.
ln -s ../linked jan/.link
mkfifo jan/.pipe
"$PROGRAM" index import dotted jan 2> err
printf 'skipped: .link\nskipped: .pipe\nimported 1 document\n' | cmp - err
