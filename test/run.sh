#!/bin/sh
# Runs the built program, $PROGRAM, in an empty folder.
set -eu

printf 'room,floor,bed,bunk\nTembo,0,1,low\n' > beds.csv
printf 'name,year,role,study,needs,wishes,room,bed\nAsha,2\n' > pupils.csv
echo 'pupil,apart from' > apart.csv
"$PROGRAM" beds.csv pupils.csv apart.csv | grep -q 'bed 1  low  Asha'
