#!/bin/sh
# Runs each command on 10,000 events from 200 growers. No vessel is ever emptied, which is the
# hardest case: the last lot has some of nearly every delivery, and fractions of 20,000 digits.
set -eu

scratch=$(mktemp -d)
trap 'rm -rf "$scratch"' EXIT
cd "$scratch"

awk 'BEGIN {
  for (day = 1; day <= 2000; day++) {
    fruit = 500 + day * 7919 % 1500; oil = int(fruit / 5); tank = "T" day % 10
    printf "deliver %d from G%d into hopper ticket D%d\n", fruit + 1, day % 200, day
    printf "press %d from hopper into %s oil %d pulp %d\n", fruit, tank, oil, fruit - oil
    printf "rack %d from %s into cellar oil %d.877 sediment 1.123\n", oil - 10, tank, oil - 12
    printf "blend 3 from %s and 20 from cellar into T%d oil 23\n", tank, (day + 3) % 10
    printf "bottle %d from cellar into L%d oil %d.9 spillage 0.1\n", oil - 40, day, oil - 41
  }
}' > events

# Checks that a column of weights adds up to the total that's below it.
expect_sum() {
  awk -v column="$2" '
    $1 == "kg" { next }
    { grams = $column; if (grams == "<0.001") grams = 0; sub(/\./, "", grams) }
    $1 == "total" { total = grams + 0; next }
    { sum += grams }
    END { exit !(total > 0 && sum == total) }
  ' "$1" || { echo "column $2 of $1 doesn't add up"; exit 1; }
}

"$PROGRAM" check events > balance
grep -q '^sediment  *2246.000 kg$' balance

# A delivery is in its own day's lot and every later one, and in none before.
"$PROGRAM" trace events D500 | awk '$1 == "lot" { print $2 }' > traced
awk 'BEGIN { for (day = 500; day <= 2000; day++) print "L" day }' | diff - traced

"$PROGRAM" shares events L2000 > shares
[ "$(grep -c '^G' shares)" = 200 ]
expect_sum shares 2

"$PROGRAM" shares events L2000 --exact > exact
[ "$(grep -c '^G[0-9]*  *[1-9][0-9]*/[1-9][0-9]*$' exact)" = 200 ]

"$PROGRAM" accounts events > accounts
for column in 2 3 4 5 6 7; do expect_sum accounts "$column"; done
