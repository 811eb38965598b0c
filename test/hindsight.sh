#!/bin/sh
# Replays made-up fleets with and without their true rates, and compares the verdicts day by day.
# The counts are noisy, so this checks the totals. Hindsight wasn't tuned on these seeds.
set -eu

# The arguments are the shocks in each fleet, and the most days in 100,000 on which hindsight may
# miss a batch that was below the target, and may blame one that wasn't.
check() {
  for seed in $(seq 1001 1100); do
    "$PROGRAM" make-up --seed "$seed" --shocks "$1" > fleet
    "$PROGRAM" replay fleet --daily > true
    grep -v '^rates' fleet | "$PROGRAM" replay --daily | paste -d, true - | tail -n +2
  done | awk -F, -v shocks="$1" -v most_missed="$2" -v most_blamed="$3" '
    { below += $6 > 0; missed += $12 < $6; blamed += $12 > $6 }
    END {
      printf "%d shocks: %d of %d days below target, %d missed, %d wrongly blamed\n",
        shocks, below, NR, missed, blamed
      exit !(NR > 300000 && missed * 100000 <= most_missed * NR && blamed * 100000 <= most_blamed * NR)
    }'
}

check 0 30 120
check 3 30 120
