#!/bin/sh
# Tries the built program, $PROGRAM, in an empty folder.
set -eu

"$PROGRAM" --bar 6 240x520 180x400:2 > printed.svg
"$PROGRAM" --bar 6 240x520 180x400:2 -o saved.svg
cmp printed.svg saved.svg
"$PROGRAM" --help | grep -q POINTEDNESS
