#!/bin/sh
# Runs the built program, $PROGRAM, on vans that stand still for hours. Each run takes a few seconds
# at most, and would take minutes if each point of one wait were tried with each point of the other.
set -eu

# The logger was left on at the depot for eight hours, on both days.
awk 'BEGIN {
  for (route = 0; route < 2; route++) {
    printf route ? "tue:" : "mon:"
    for (i = 0; i < 28800; i++) printf " 0,0"
    print " 900,0 900,900 0,0"
  }
}' > parked
timeout 10 "$PROGRAM" group parked --within 30 > out
diff - out <<END
2 routes within 30: 1 group, 0 outliers

Group 1: 2 routes around mon
  tue: 0 (squared 0) from mon
END

# Every mix of where the vans wait, how their positions jitter, how long the second one waits and
# which way it drives, on a loop and on a trip that ends elsewhere.
seed=0
for stop in 0 2 4; do for jitter in 0 3; do for wait in 28800 20000; do
for back in 0 1; do for end in 0 500; do
  seed=$((seed + 1))
  awk -v seed=$seed -v stop=$stop -v jitter=$jitter -v wait=$wait -v back=$back -v end=$end '
    function noise() {
      seed = (seed * 16807) % 2147483647
      return seed % (2 * jitter + 1) - jitter
    }
    BEGIN {
      split("0 900 900 0 0", x); split("0 0 900 900 " end, y)
      for (route = 0; route < 2; route++) {
        printf route ? "tue:" : "mon:"
        for (step = 0; step <= 4; step++) {
          at = route && back ? 4 - step : step
          printf " %d,%d", x[at + 1], y[at + 1]
          if (at != stop) continue
          for (i = route ? wait : 28800; i > 0; i--) {
            printf " %d,%d", x[at + 1] + noise(), y[at + 1] + noise()
          }
          printf " %d,%d", x[at + 1], y[at + 1]
        }
        print ""
      }
    }' > drawn
  echo "stop $stop, jitter $jitter, wait $wait, back $back, end $end"
  timeout 60 "$PROGRAM" group drawn --within 30 > out
  test "$(sed -n 1p out)" = '2 routes within 30: 1 group, 0 outliers'
  test "$(grep -c reversed out)" = $back

  # One van could stay at the stop itself while the other's position wanders.
  test "$(sed -n 's/.*(squared \([0-9]*\)).*/\1/p' out)" -le $((2 * jitter * jitter))
done; done
done; done; done
