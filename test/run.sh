#!/bin/sh
# Runs the built program, $PROGRAM, on the sheets in example/. It starts in an empty folder.
set -eu

cp "$(dirname "$0")"/../example/*.csv .
"$PROGRAM" beds.csv pupils.csv apart.csv --post wall.txt --save next.csv > all.txt
grep -qx 'Rooms with newcomers who have no senior: none' all.txt

# The same sheets give the same output, which begins with the posted lists.
"$PROGRAM" beds.csv pupils.csv apart.csv | diff all.txt -
head -n "$(wc -l < wall.txt)" all.txt | diff wall.txt -
if grep -qiE 'apart|guardian' all.txt next.csv; then
  echo "a request was shown"
  exit 1
fi

# Once they're settled, everyone stays in her bed.
"$PROGRAM" beds.csv next.csv apart.csv --moves 0 --post again.txt > /dev/null
diff wall.txt again.txt
