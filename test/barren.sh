#!/bin/sh
# Checks that the built program, $PROGRAM, feeds the plant from two flat beds with a barren spot.
set -eu

# The upper bed is in layers $4 to $5, and is barren in the middle. The lower one begins at layer $6.
beds() {
  awk -v side="$1" -v layers="$2" -v tonnes="$3" -v first="$4" -v last="$5" -v lower="$6" 'BEGIN {
    print "x,y,layer,tonnes,grade"
    for (l = 1; l <= layers; l++) for (y = 1; y <= side; y++) for (x = 1; x <= side; x++) {
      is_ore = l >= lower || (l >= first && l <= last && !(x == side / 2 && y == side / 2))
      print x "," y "," l "," tonnes "," (is_ore ? 25 : 1)
    }
  }'
}

# Prints how full the plant is in each year.
feed() {
  "$PROGRAM" - --price 180 --recovery 80 --mining-cost 3 --processing-cost 10 --no-maps "$@" |
    awk '/^Total/ { is_done = 1 } /^[0-9]/ && !is_done { print $NF }'
}

for discount in "" "--discount 10"; do
  beds 50 23 10000 4 4 18 |
    feed --block-size 25x25x10 --slope 30 --dig 6000000 --plant 1000000 $discount > fed.txt
  [ "$(wc -l < fed.txt)" -eq 56 ]
  [ "$(head -n 55 fed.txt | sort -u)" = 100.0% ]

  beds 60 23 2000 7 9 20 |
    feed --block-size 10x10x10 --slope 45 --dig 1200000 --plant 400000 $discount > fed.txt
  head -n 7 fed.txt | awk '$1 + 0 > 0 { years++ } END { exit years != 7 }'
done
