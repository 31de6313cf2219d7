#!/bin/sh
# Runs the built program, $PROGRAM, in an empty folder.
set -eu

printf 'room,floor,bed,bunk\nTembo,0,1,low\n' > beds.csv
"$PROGRAM" beds.csv | grep -qx '1 bed'
