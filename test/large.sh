#!/bin/sh
# Replays the largest fleets that can be made up, and one with very many batches.
set -eu

for years in 0 100; do
  "$PROGRAM" make-up --batches 2000 --years "$years" --shocks 20 > fleet
  "$PROGRAM" replay fleet > report
  grep -q '^pine200 ' report
  grep -q '^space saved   1[0-9]\.' report
done

# The odd days up to the 27th are frozen, in every month that a date can name.
awk 'BEGIN {
  for (year = 9999; year >= 0; year--) for (month = 12; month > 0; month--) for (day = 27; day > 0; day -= 2)
    printf "freeze %04d-%02d-%02d %04d-%02d-%02d\n", year, month, day, year, month, day
}' > freezes
cat fleet freezes | "$PROGRAM" replay --daily > report
awk -F, '$2 + $3 > 0 { worked = 1; day = substr($1, 9) + 0; if (day % 2 && day < 28) thawed = 1 }
  END { exit !worked || thawed }' report

# Without the true rates, every batch's life is cut into stretches.
grep -v '^rates' fleet | "$PROGRAM" replay > report
grep -q '^pine200 ' report

# These can all be widened on the same day.
awk 'BEGIN {
  for (day = 0; day < 100; day++) counts = counts " 0"
  print "allowance 1000PB"
  for (i = 0; i < 30000; i++) print "batch b" i " 2020-01-01 20000 " 1 + i % 50 "TB\nfailures" counts
}' > fleet
"$PROGRAM" replay fleet > report
grep -q '^conversions   30,000 finished' report

# If they're all wide already, a plan has as many retreats to put in order.
awk '{ print } /^batch/ { print "stripe 14" }' fleet | "$PROGRAM" plan --allowance 1PB > report
test "$(grep -c ' 14+3 .*% ' report)" = 30000
grep -q '^batches           30,000 in service' report
