#!/bin/sh
# Has the built program, $PROGRAM, look for 10,000 sources among as many damaged files. It runs in an
# empty folder.
set -e

# write_meters FOLDER LAST_LINE: writes the files, with 20 rows in each.
write_meters() {
  mkdir "$1"
  seq 10000 | awk -v folder="$1" -v last="$2" '{
    file = folder "/" $1 ".csv"
    print "id,section,quantity,factor" > file
    for (row = 1; row <= 20; row++) print $1 "-" row ",Fleet,10,diesel" > file
    print last > file
    close(file)
  }'
}

mkdir sources
printf '%s\n' factor,kg_co2e_per_unit diesel,2.5 > sources/factors.csv
write_meters sources/first ''
"$PROGRAM" --settle 10ms sign Fleet --by Ann > out

# The client exports them all again to another folder, with a total that has too few cells. The check
# takes a second or two, unless it compares each source with each file.
rm -r sources/first
write_meters sources/second Total,200
timeout 30 "$PROGRAM" --settle 10ms explain Fleet > out
grep -qx 'Fleet is unclear' out
test "$(grep -cE "^  first/([0-9]+)\.csv is missing, and second/\1\.csv can't be read" out)" = 10000
