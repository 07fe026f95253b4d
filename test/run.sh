#!/bin/sh
# Tries the built program, $PROGRAM, in an empty folder, and checks that README.md shows its output.
set -eu
project=$(dirname "$0")/..

"$PROGRAM" --help | grep -q usage

cp "$project/examples/dipping-bed.csv" .
options="--block-size 25x25x10 --slope 35 --price 180 --recovery 80 --mining-cost 4
  --processing-cost 14 --dig 900000 --plant 300000 --protect 9..10,9..10"
"$PROGRAM" dipping-bed.csv $options --out plan.csv > report.txt
[ "$(wc -l < plan.csv)" -eq 448 ]
"$PROGRAM" dipping-bed.csv $options --discount 10 >> report.txt
"$PROGRAM" dipping-bed.csv $options --yearly-cost 500000 >> report.txt

sed -n '/^The report begins/,/^\*\*The block model/s/^    //p' "$project/README.md" > shown.txt
[ -s shown.txt ]
if grep -vxFf report.txt shown.txt; then
  echo "README.md shows those lines, but the report doesn't have them"
  exit 1
fi

# A file that runs from the bottom up and is cut short still gives a plan, but says what it assumed.
{ head -n 1 dipping-bed.csv; tail -n +2 dipping-bed.csv | sort -t, -k3,3nr; } | head -n 1500 > cut.csv
"$PROGRAM" cut.csv $options > report.txt
[ "$(sed -n 2p report.txt)" = "Rows read: 1,499, in layers 2 to 7. Missing blocks taken for air: 85." ]

code=0
"$PROGRAM" missing.csv $options 2> err || code=$?
[ "$code" = 2 ]
grep -q 'no such file' err

# No way of passing the block model lets --out replace it.
ln dipping-bed.csv hard-link.csv
ln -s dipping-bed.csv link.csv
for out in dipping-bed.csv hard-link.csv link.csv; do
  for command in '"$PROGRAM" dipping-bed.csv' '< dipping-bed.csv "$PROGRAM" -' \
    'cat dipping-bed.csv | "$PROGRAM" -' 'cat dipping-bed.csv | "$PROGRAM" /dev/stdin' \
    'awk -F, "NR == 1 || \$1 <= 20" dipping-bed.csv | "$PROGRAM" -'; do
    code=0
    eval "$command" '$options --out "$out"' > report.txt 2> err || code=$?
    cmp "$out" "$project/examples/dipping-bed.csv"
    [ "$code" = 2 ]
  done
done
