#!/bin/sh
# Replays 200 made-up fleets, whose seeds weren't among those that the planner was tuned on. A
# forecast can't be right every time, so this checks the totals.
set -eu

for seed in $(seq 1001 1200); do
  "$PROGRAM" make-up --seed "$seed" > fleet
  "$PROGRAM" replay fleet >> reports
done

tr -d , < reports | awk '
  /^space saved/ { fleets += 1; saved += $3 }
  /^conversions/ { conversions += $2 + $4 }
  /^below target/ { below += $3; days += $5 }
  END {
    printf "%.1f%% saved, %.1f conversions a fleet, %d of %d days below target\n",
      saved / fleets, conversions / fleets, below, days
    exit !(fleets == 200 && saved / fleets > 13.5 && conversions / fleets < 24 && below * 5000 < days)
  }'
