#!/bin/sh
# Plans a million blocks with the built program, $PROGRAM, and checks the saved plan independently.
set -eu

# Two dipping beds under rolling ground.
awk 'BEGIN {
  srand(1)
  print "x,y,layer,tonnes,grade"
  for (layer = 1; layer <= 25; layer++) for (y = 1; y <= 200; y++) for (x = 1; x <= 200; x++) {
    if (layer < 4 + 3 * sin(x / 17) * cos(y / 23)) continue
    depth = layer - (7 + x / 14 + sin(y / 9))
    is_ore = (depth >= 0 && depth < 3) || (depth >= 5 && depth < 6)
    printf "%d,%d,%d,%d,%.2f\n", x, y, layer, 5800 + rand() * 1000, is_ore ? 15 + rand() * 14 : rand() * 3
  }
}' > blocks.csv

plan() {
  "$PROGRAM" blocks.csv --block-size 25x25x5 --slope 40 --price 220 --recovery 80 \
    --mining-cost 3 --processing-cost 14 --dig 150000000 --plant 30000000 \
    --protect 60..80,90..110 --out plan.csv "$@" > report.txt
  grep -q '^Layer 25' report.txt
}

# At this slope a block lies under the one above it, and under the four neighbors five layers up.
check_plan() {
  awk -F, '
    function refuse(why) { print why ": " $0; failed = 1; exit 1 }
    FNR == 1 { next }
    NR == FNR { in_ground[$1, $2, $3] = 1; next }
    {
      year = $1; x = $2; y = $3; layer = $4; up = layer - 5
      if (!((x, y, layer) in in_ground)) refuse("dug twice")
      if ((x, y, layer - 1) in in_ground) refuse("dug too early")
      if ((x - 1, y, up) in in_ground || (x + 1, y, up) in in_ground) refuse("dug too early")
      if ((x, y - 1, up) in in_ground || (x, y + 1, up) in in_ground) refuse("dug too early")
      if (x >= 60 && x <= 80 && y >= 90 && y <= 110) refuse("protected")
      delete in_ground[x, y, layer]
      dug[year] += $6
      if ($5 == "ore") ore[year] += $6
    }
    END {
      if (failed) exit 1
      if (year < 10) refuse("too short a plan")
      for (each = 1; each <= year; each++) {
        if (dug[each] > 150000000 || ore[each] > 30000000) refuse("year " each " is over capacity")
        if (each < year && ore[each] < 30000000 - 6800) refuse("the plant is short in year " each)
      }
    }
  ' blocks.csv plan.csv
}

plan
check_plan
cut -d, -f2-8 plan.csv | sort > usual-pit.txt

# With a discount, the same pit is dug by the same rules, and is worth more.
plan --discount 10
check_plan
cut -d, -f2-8 plan.csv | sort | cmp - usual-pit.txt
sed -n 2p report.txt | tr -d , | awk '{ exit !($8 + 0 > 1.03 * $NF) }'

# The largest yearly cost leaves the pit and its stages alone, and is charged once for each year.
cut -d, -f2-9 plan.csv | sort > stages.txt
plan --discount 10 --yearly-cost 1000000000
check_plan
cut -d, -f2-9 plan.csv | sort | cmp - stages.txt
last_year=$(tail -n 1 plan.csv | cut -d, -f1)
cents_earned() { sed -n "$1s/.* earns //p" report.txt | tr -d ,.; }
[ "$(cents_earned 2)" -eq $(($(cents_earned 1) - last_year * 100000000000)) ]

# With very uneven blocks and too little digging, it takes several rounds to bring ore forward. The
# program audits its own plan, so this only has to succeed.
awk -F, -v OFS=, 'BEGIN { srand(2) } NR > 1 { $4 = int(1 + rand() * rand() * 20000) } { print }' \
  blocks.csv > uneven.csv
"$PROGRAM" uneven.csv --block-size 25x25x5 --slope 40 --price 220 --recovery 80 \
  --mining-cost 3 --processing-cost 14 --dig 20000000 --plant 5000000 --no-maps > report.txt
grep -q '^Total' report.txt
