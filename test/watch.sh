#!/bin/sh
# Tests the watcher of the built program, $PROGRAM, with real events and real writers. It runs in an
# empty folder.
set -e

# wait_for PATTERN FILE: waits up to 30 seconds for the file to have such a line.
wait_for() {
  for _ in $(seq 300); do
    if grep -qsE -- "$1" "$2"; then return; fi
    sleep 0.1
  done
  echo "$2 never had '$1':"
  cat "$2" log
  exit 1
}

header=id,section,quantity,unit,factor
mkdir sources
printf '%s\n' $header 1,Fleet,1000,L,diesel 2,Fleet,200,L,diesel > sources/fuel.csv
printf '%s\n' $header 1,Office,5000,kWh,grid > sources/power.csv
printf '%s\n' $header 1,Boiler,100,L,diesel > sources/boiler.csv
printf '%s\n' factor,unit,kg_co2e_per_unit diesel,L,2.5 grid,kWh,0.2 > sources/factors.csv
for section in Fleet Office Boiler; do "$PROGRAM" --settle 10ms sign $section --by Ann > /dev/null; done

# With so long between rescans, only an event can wake it.
timeout 120 "$PROGRAM" --settle 300ms watch --rescan 1h > log 2>&1 &
watcher=$!
trap 'kill $watcher 2> /dev/null || true' EXIT
wait_for '^Fleet +reviewed' log

# Files are renamed and moved while the checks are running.
mkdir sources/a
mv sources/fuel.csv sources/a/0
for n in $(seq 20); do
  mv sources/a/$((n - 1)) sources/a/$n
  sleep 0.07
done
mv sources/a sources/b

# A sort stalls half way, with a file that looks whole. Other files are still checked meanwhile.
exec 3> sources/b/20
printf '%s\n' $header 2,Fleet,200,L,diesel >&3
wait_for '^Fleet,unclear,.*b/20 is being written' audit/worklist.csv
rm sources/power.csv
wait_for '^Office,reopened,.*power.csv was lost' audit/worklist.csv
echo 1,Fleet,1001,L,diesel >&3
exec 3>&-
wait_for '^Fleet +reviewed +2.500 ' log

# The whole folder is replaced by a copy, and the copy is watched.
cp -r sources copy
mv sources old
mv copy sources
sed -i s/,100,/,101,/ sources/boiler.csv
wait_for '^Boiler +reviewed +2.500 ' log
sed -i s/,101,/,105,/ sources/boiler.csv
wait_for '^Boiler +reopened +12.500 ' log

"$PROGRAM" history > history
test "$(grep reopened history | awk '{ printf "%s ", $2 }')" = "Office Boiler "
