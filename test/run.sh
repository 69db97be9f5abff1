#!/bin/sh
# Tries the built program, $PROGRAM, in an empty folder.
set -eu

"$PROGRAM" --pane 9 --bar 6 240x520 180x400:2 > printed.svg
"$PROGRAM" --pane 9 --bar 6 240x520 180x400:2 -o saved.svg
cmp printed.svg saved.svg
"$PROGRAM" --help | grep -q POINTEDNESS
"$PROGRAM" --help | grep -q -e '--min-bar LENGTH .*thick'
"$PROGRAM" --help | grep -q -e '--scale .* 25 or 1:25'

# The most detail that's allowed, with bars too thin to stop it.
"$PROGRAM" --pane 0.24 --bar 0.0001 240x240 | tail -n 1 | grep -qx '</svg>'
"$PROGRAM" --pane 0.24 --bar 0.0001 240x240 --unit mm --cut | tail -n 1 | grep -qx '</svg>'
test "$("$PROGRAM" --pane 0.24 --bar 0.0001 240x240 --unit mm --list | wc -l)" -gt 100000
"$PROGRAM" --pane 0.24 --bar 0.0001 --min-bar 0.00002 240x240 | grep -c "width='0.00002'" | grep -qx 1

# A long row loses no warning, and isn't compared pair by pair.
"$PROGRAM" --pane 500 --bar 30 --unit mm --list --cutter 500 $(yes 450x1800:2 | head -n 20000) 2> warnings > gels.csv
test "$(wc -l < warnings)" -eq 39999
tail -n 1 warnings | grep -qx 'tracery: window 20000 is identical to window 1: try a smaller --pane'
