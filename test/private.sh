#!/bin/sh
# Checks who may read the files that the built program, $PROGRAM, writes.
set -eu

cp "$(dirname "$0")"/../example/*.csv .
run() { "$PROGRAM" beds.csv pupils.csv apart.csv "$@"; }
expect_mode() {
  mode=$(ls -lL "$1" | cut -c 1-10)
  [ "$mode" = "$2" ] || { echo "$1 is $mode, and should be $2"; exit 1; }
}

# A new copy of the pupils' sheet is its owner's alone, and the lists are like any other file.
umask 022
run --post wall.txt --save next.csv > all.txt
expect_mode next.csv -rw-------
expect_mode wall.txt -rw-r--r--

# So is one that's made through a link.
ln -s linked.csv link.csv
run --save link.csv > /dev/null
expect_mode linked.csv -rw-------
cmp next.csv linked.csv

# A file that's already there keeps its permissions.
echo "last term" > shared.csv
chmod 660 shared.csv
run --save shared.csv > /dev/null
expect_mode shared.csv -rw-rw----
cmp next.csv shared.csv

# A pipe is written to, and not replaced.
mkfifo pipe
timeout 60 cat pipe > piped.csv &
run --save pipe > /dev/null
wait
expect_mode pipe prw-r--r--
cmp next.csv piped.csv
run --save /dev/stdout | cat > both.txt
cat next.csv all.txt | cmp - both.txt
