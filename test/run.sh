#!/bin/sh
# Tries the built program, $PROGRAM, in an empty folder.
set -eu

echo 'a b c d e f' > first
echo 'a b c d e g' > second
test "$("$PROGRAM" first second)" = 0.3333
