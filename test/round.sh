#!/bin/sh
# Does README.md's daily round with the built program, and compares each day's traffic with a replay's.
# Two batches are widened, and retreat after their failures jump. A freeze interrupts each of those.
set -eu

# Prints the fleet on the morning after day $1, with the stripe lines that are kept in ash and birch.
fleet_after() {
  echo 'allowance 2TB'
  echo 'freeze 2020-04-03 2020-04-07'
  echo 'freeze 2020-04-26 2020-04-28'
  for name in ash birch; do
    echo "batch $name 2020-01-01 36500 10TB"
    cat "$name"
    awk -v days="$1" 'BEGIN { for (day = 0; day < days; day++) print "failures", day < 110 ? 1 : 12 }'
  done
}

echo 'stripe 6' | tee ash > birch
echo 0 > followed
for day in $(seq 139); do
  fleet_after "$day" | "$PROGRAM" plan > plan
  awk '/^$/ { exit } NR > 2 { bytes += $4 } END { printf "%.0f\n", bytes }' plan >> followed
  awk '/^Stripe lines/, /^$/' plan | while read -r name line; do
    case $line in stripe*) echo "$line" > "$name" ;; esac
  done
done

fleet_after 140 | "$PROGRAM" replay --daily | awk -F, 'NR > 1 { printf "%.0f\n", $2 + $3 }' > replayed
diff followed replayed
test "$(sed -n '94,98p; 117,119p' followed | sort -u)" = 0
grep -q '^stripe 6 since 2020-' ash
grep -q '^stripe 6 since 2020-' birch
