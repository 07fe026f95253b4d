#!/bin/sh
# Checks that the built program, $PROGRAM, takes about as long at one digging capacity as at the next.
set -eu

awk 'BEGIN {
  print "x,y,layer,tonnes,grade"
  for (l = 1; l <= 50; l++) for (y = 1; y <= 50; y++) for (x = 1; x <= 50; x++)
    print x "," y "," l ",6000," (((l >= 16 && l <= 19) || l >= 39) ? 22 : 1)
}' > beds.csv

# Prints the processor time of a run, in whole seconds. That depends little on what else is running.
seconds_at() {
  "$PROGRAM" beds.csv --block-size 25x25x10 --slope 30 --price 150 --recovery 80 --mining-cost 3 \
    --processing-cost 10 --plant 8000000 --dig "$1" --open-edges --no-maps > report.txt
  grep -q 'has 125,000 blocks, .* earns 1,686,000,000.00' report.txt
  times > times.txt
  awk -F '[ms]' 'NR == 2 { print int(60 * $1 + $2) + 1 }' times.txt
}

quick=$(seconds_at 24000000)
neighbor=$(seconds_at 25000000)
echo "$quick s and $neighbor s"
[ "$neighbor" -le $((3 * quick)) ]
