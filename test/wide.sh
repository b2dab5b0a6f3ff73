#!/bin/sh
# Checks every line of some very long answers: 6,000 growers, whose bins are pressed in one step,
# and 100,000 lots. The weights are chosen so that the right answers can simply be written down.
set -eu
export LC_ALL=C

scratch=$(mktemp -d)
trap 'rm -rf "$scratch"' EXIT
cd "$scratch"

awk 'BEGIN {
  for (n = 1; n <= 6000; n++) printf "deliver 1000 from G%04d into bin%04d ticket D%d\n", n, n, n
  printf "press 500 from bin0001"
  for (n = 2; n <= 6000; n++) printf " and 500 from bin%04d", n
  print " into cellar oil 600000 pulp 2400000"
  print "bottle 60000 from cellar into tanker oil 60000"
  for (n = 1; n <= 100000; n++) printf "bottle 3.06 from cellar into L%d oil 3 spillage 0.06\n", n
  for (n = 1; n <= 6000; n++) printf "rack 21 from cellar into T%04d oil 20 sediment 1\n", n
}' > events

# Runs a command, and compares its words with what an awk program prints.
expect_output() {
  awk "BEGIN { $1 }" > expected
  shift
  "$PROGRAM" "$@" > printed
  tr -s ' ' < printed | cmp expected - || { echo "$*: wrong output"; exit 1; }
}

expect_output '
  print "lot tanker 60000.000 kg"
  for (n = 1; n <= 100000; n++) print "lot L" n " 3.000 kg"
  for (n = 1; n <= 6000; n++) printf "vessel T%04d 20.000 kg\n", n
  print "vessel bin6000 500.000 kg"
  print "vessel cellar 108000.000 kg"
' trace events D6000

# Everyone has 0.01666...%, so they all tie, and the first two thirds are rounded up.
expect_output '
  for (n = 1; n <= 6000; n++) printf "G%04d 10.000 kg %s\n", n, (n <= 4000 ? "0.02%" : "0.01%")
  print "total 60000.000 kg 100.00%"
' shares events tanker

expect_output 'for (n = 1; n <= 6000; n++) printf "G%04d 1/6000\n", n' shares events L100000 --exact

expect_output '
  print "kg delivered in vessels bottled pulp sediment spillage"
  for (n = 1; n <= 6000; n++) printf "G%04d 1000.000 538.000 60.000 400.000 1.000 1.000\n", n
  print "total 6000000.000 3228000.000 360000.000 2400000.000 6000.000 6000.000"
' accounts events
