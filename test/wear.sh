#!/bin/sh
# Replays fleets whose six batches wear out together, on noisy counts, at allowances that range from
# generous to tight. No climb is steeper than --surprise, so all of this wear-out can be foreseen.
set -eu

# Prints a fleet, given a seed, the drives in a batch, and the climb in percent a year. Each batch
# has 10PB, and fails at 1% a year until the climb begins. It retires at 12%.
wearing_fleet() {
  awk -v seed="$1" -v drives="$2" -v climb="$3" '
    # Each awk has its own rand, and this one is the same everywhere.
    function uniform() { state = state * 48271 % 2147483647; return state / 2147483647 }
    BEGIN {
      state = seed * 7919 + drives + climb * 10
      uniform()
      knee = 500 + int(400 * uniform())
      days = knee + int(11 / climb * 365)
      print "allowance 1"
      for (batch = 0; batch < 6; batch++) {
        printf "batch b%d 2020-01-01 %d 10PB\nrates %d:1 %d:12\nfailures", batch, drives, knee, days
        working = drives
        for (age = 0; age < days; age++) {
          percent = age < knee ? 1 : 1 + 11 * (age - knee) / (days - knee)
          mean = working * percent / 36500
          for (failures = 0; (mean += log(uniform())) > 0; failures++) {}
          working -= failures
          printf " %d", failures
        }
        print ""
      }
    }'
}

# Adds up the reports in a file. The other arguments are the least percentage of space to save, and
# the most days in 100,000 to spend below the target.
check() {
  tr -d , < "$1" | awk -v name="$1" -v least_saved="$2" -v most_below="$3" '
    /^space saved/ { fleets += 1; saved += $3 }
    /^below target/ { below += $3; days += $5 }
    END {
      printf "%s: %.1f%% saved, %d of %d days below target\n", name, saved / fleets, below, days
      exit !(saved / fleets > least_saved && below * 100000 <= most_below * days)
    }'
}

# Each fleet is also replayed with four frozen months in every year.
for year in $(seq 2020 2049); do echo "freeze $year-12-01 $((year + 1))-03-31"; done > freezes

for drives in 2000 10000 50000; do
  for climb in 0.5 1.5 3; do
    for seed in $(seq 1 10); do
      wearing_fleet "$seed" "$drives" "$climb" > fleet

      # The six retreats take 10, 100 or 400 days in all.
      for allowance in 9PB 900TB 225TB; do
        "$PROGRAM" replay fleet --allowance "$allowance"
      done

      "$PROGRAM" replay fleet --allowance 2PB --widths 4,8,12,17 --parity 2 --target 20
      cat fleet freezes | "$PROGRAM" replay --allowance 900TB >> frozen
    done >> "climb-$climb"
  done
done

check climb-0.5 5 0
check climb-1.5 6 0

# This climb uses up all of --surprise, so counts that chance leaves more than two standard
# deviations low can hide it for a few days.
check climb-3 7 5
check frozen 4 0
