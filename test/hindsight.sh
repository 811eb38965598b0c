#!/bin/sh
# Replays made-up fleets with and without their true rates, and compares the verdicts day by day.
# The counts are noisy, so this checks the totals. Hindsight wasn't tuned on these seeds.
set -eu

# The arguments are the shocks in each fleet, the fewest drives in a batch that's judged in
# hindsight, and the most days in 100,000 on which that may miss a batch that was below the target,
# and may blame one that wasn't.
check() {
  for seed in $(seq 1001 1100); do
    "$PROGRAM" make-up --seed "$seed" --shocks "$1" > fleet
    "$PROGRAM" replay fleet --daily > true
    awk -v fewest="$2" '$1 == "batch" { drives = $4 } $1 != "rates" || drives < fewest' fleet |
      "$PROGRAM" replay --daily | paste -d, true - | tail -n +2
  done | awk -F, -v shocks="$1" -v fewest="$2" -v most_missed="$3" -v most_blamed="$4" '
    { below += $6 > 0; missed += $12 < $6; blamed += $12 > $6 }
    END {
      printf "%d shocks, %d drives or more: %d of %d days below target, %d missed, %d wrongly blamed\n",
        shocks, fewest, below, NR, missed, blamed
      exit !(NR > 300000 && missed * 100000 <= most_missed * NR && blamed * 100000 <= most_blamed * NR)
    }'
}

check 0 1000 30 120
check 3 1000 30 120

# In a pilot of 120 drives, a dozen unlucky failures can pass for months at a higher rate.
check 0 1 30 200
check 3 1 30 200
