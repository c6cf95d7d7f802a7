#!/bin/sh
# Tests the commands of the built program, $PROGRAM, on real files. It runs in an empty folder.
set -e

# expect CODE PATTERN ARGUMENTS...: checks a command's exit code, and a line of what it prints.
expect() {
  expected=$1 pattern=$2 code=0
  shift 2
  "$PROGRAM" --settle 10ms "$@" > out 2>&1 || code=$?
  if [ "$code" != "$expected" ] || ! grep -qE -- "$pattern" out; then
    echo "$*: expected exit code $expected and '$pattern', but got $code and:"
    cat out
    exit 1
  fi
}

expect 2 'no sources/ folder' status

# The client's folder is somewhere else, and has things in it that mustn't be opened or followed.
mkdir client
ln -s client sources
printf 'id,section,quantity,unit,factor\n1,Fleet,1000,L,diesel\n2,Fleet,200,L,diesel\n' > client/fuel.csv
printf 'factor,unit,kg_co2e_per_unit\ndiesel,L,2.5\n' > client/factors.csv
mkfifo client/pipe.csv
ln -s fuel.csv client/link.csv
expect 1 '^Fleet +unsigned .* 3,000.000$' status
expect 1 "pipe.csv isn't used" status
expect 1 "link.csv isn't used: links aren't followed" status
expect 0 'signed at 3,000.000 kg' sign Fleet --by Ann

# They're left out until they're set aside.
expect 1 '^Fleet +reviewed ' status
test "$(grep -cE '^,left out,,,,"?(link|pipe)\.csv ' audit/worklist.csv)" = 2
mv client/pipe.csv client/.pipe.csv
mv client/link.csv client/link.csv~

# A sign-off that can't be printed has still been made.
code=0
"$PROGRAM" --settle 10ms sign Fleet --by Bo > /dev/full 2> out || code=$?
test "$code" = 2
grep -q 'Fleet is signed at 3,000.000 kg' out

mkdir client/2026
(head -1 client/fuel.csv; tail -n +2 client/fuel.csv | sort -r) > client/2026/sorted
rm client/fuel.csv
expect 0 '^Fleet +reviewed +0.000 ' status

# Losing the whole folder is losing every file in it.
mv client elsewhere
for _ in first again; do
  expect 1 '^Fleet +reopened .* 0.000  factors.csv was lost; 2026/sorted was lost$' status
done
