#!/bin/sh
# Runs each command of the built program, $PROGRAM, on a section of ROWS rows. It runs in an empty
# folder.
set -e
rows=${ROWS:-100000}

# write_fuel LITRES: prints the rows in an order that isn't that of their ids.
write_fuel() {
  echo id,section,quantity,unit,factor
  seq "$rows" -1 1 | awk -v litres="$1" '{ print $1 ",Fleet," litres ",L,f" $1 % 1000 }'
}

evidence() { "$PROGRAM" --settle 10ms "$@"; }

mkdir sources
write_fuel 100 > sources/fuel.csv
(echo factor,unit,kg_co2e_per_unit; seq 0 999 | sed 's/.*/f&,L,2.5/') > sources/factors.csv
evidence sign Fleet --by Ann > out
mv sources/fuel.csv sources/renamed.csv
evidence status > out

# Each row gains 25,000 g by its quantity, and loses 11,000 g by its factor.
write_fuel 110 > sources/renamed.csv
sed -i 's/2\.5$/2.4/' sources/factors.csv
evidence explain Fleet > out
test "$(grep -cE '^[0-9]+ +(quantity +\+25|factor +-11)\.000 ' out)" = $((rows * 2))
grep -q "^Fleet,reopened,$((rows * 36000)),$((rows * 250000)),$((rows * 264000))," audit/worklist.csv
evidence history | grep -q reopened
