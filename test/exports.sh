#!/bin/sh
# Has the built program, $PROGRAM, read an export of ROWS rows through a layout. It runs in an empty
# folder.
set -e
rows=${ROWS:-100000}

evidence() { "$PROGRAM" --settle 10ms "$@"; }

mkdir sources
(echo factor,unit,kg_co2e_per_unit; seq 0 999 | sed 's/.*/f&,L,2.5/') > sources/factors.csv
(
  echo id,section,quantity,unit,factor
  seq "$rows" | awk '{ print $1 "/26,Fleet,1234500,L,f" $1 % 1000 }'
) > sources/fuel.csv
evidence sign Fleet --by Ann --threshold 0kg > out

# The client's own export takes the place of the retyped copy, and nothing moves. One of its headings
# has a line break.
rm sources/fuel.csv
(
  printf 'Beleg;Jahr;"Menge\n(m³)";Sorte\n'
  seq "$rows" -1 1 | awk '{ print $1 ";26;1.234,5;f" $1 % 1000 }'
  echo 'Summe;;1;'
) > sources/export.txt
evidence layout card --by Ann --separator ';' --numbers 1.234,5 --id Beleg --id Jahr \
  --section =Fleet --quantity "$(printf 'Menge\n(m³)')" --times 1000 --unit =L --factor Sorte \
  --total Summe > out
test "$(cat out)" = 'Layout card fits 1 file'
evidence status > out
grep -qE '^Fleet +reviewed +0\.000 ' out

# What `layouts` prints makes the layout again, when it's typed in a shell.
options=$(evidence layouts)
evidence layout card --by Ann --remove > out
grep -q "^Fleet,unclear,.*export.txt can't be read" audit/worklist.csv
bash -c "\"\$0\" --settle 10ms layout $options --by Bo" "$PROGRAM" > out
evidence status > out
test "$(evidence history | grep -c ' layout ')" = 3

# Titles move nothing, even one of a megabyte, one in Latin-1 and one whose quote is never closed.
evidence layout card --by Ann --remove > out
bash -c "\"\$0\" --settle 10ms layout $options --by Bo --titles" "$PROGRAM" > out
mv sources/export.txt body
(head -c 1000000 /dev/zero; printf '\nM\374ller;;;\n\n'; seq 17; echo '"Copy'; cat body) > sources/titled.txt
evidence status > out
grep -qE '^Fleet +reviewed +0\.000 ' out
grep -q "^warning: titled.txt:$((rows + 24)): the row has no section" out

# A row that's moved above the headings isn't taken for a title.
(sed -n 3p body; sed 3d body) > sources/titled.txt
evidence status > out && exit 1
grep -qE '^Fleet +unclear ' out

# Nor is it taken for another row, if a byte order mark comes before it.
(printf '\357\273\277'; sed -n 3p body; sed 3d body) > sources/titled.txt
evidence status > out && exit 1
grep -qE '^Fleet +unclear ' out

# A new row there is left out.
(echo '0;26;1,5;f0'; cat body) > sources/titled.txt
evidence status > out && exit 1
grep -qE '^Fleet +reviewed +0\.000 ' out
grep -q '^,left out,,,,"titled.txt:1: the row is above the headings' audit/worklist.csv
