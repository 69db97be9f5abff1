#!/bin/sh
# Tries the built program, $PROGRAM, in an empty folder.
set -eu

"$PROGRAM" --pane 9 --bar 6 240x520 180x400:2 > printed.svg
"$PROGRAM" --pane 9 --bar 6 240x520 180x400:2 -o saved.svg
cmp printed.svg saved.svg
"$PROGRAM" --help | grep -q POINTEDNESS
