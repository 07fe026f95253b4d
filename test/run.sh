#!/bin/sh
# Tries the built program, $PROGRAM, in an empty folder: on README.md's examples, and on real files
# and pipes.
set -eu
project=$(dirname "$0")/..

"$PROGRAM" --help | grep -q usage

# Each command in README.md runs as shown, and prints the lines that are shown after it.
cp -R "$project/examples" .
mkdir -p tmp
ln -s "$PROGRAM" tmp/openpit
awk '
  /^```sh$/ { file = "example-" ++count ".sh"; next }
  /^```text$/ { file = "example-" count ".shown"; next }
  /^```$/ { file = "" }
  file != "" { print > file }
' "$project/README.md"
for example in example-*.sh; do
  sh -e "$example" > report.txt
  [ -s "${example%.sh}.shown" ]
  if grep -vxFf report.txt "${example%.sh}.shown"; then
    echo "README.md shows those lines, but the report doesn't have them"
    exit 1
  fi
done
[ "$(wc -l < tmp/plan.csv)" -eq 448 ]

cp examples/dipping-bed.csv .
options="--block-size 25x25x10 --slope 35 --price 180 --recovery 80 --mining-cost 4
  --processing-cost 14 --dig 900000 --plant 300000 --protect 9..10,9..10"

# A file that runs from the bottom up and is cut short still gives a plan, but says what it assumed.
{ head -n 1 dipping-bed.csv; tail -n +2 dipping-bed.csv | sort -t, -k3,3nr; } | head -n 1500 > cut.csv
"$PROGRAM" cut.csv $options > report.txt
[ "$(sed -n 2p report.txt)" = "Rows read: 1,499, in layers 2 to 7. Missing blocks taken for air: 85." ]

code=0
"$PROGRAM" missing.csv $options 2> err || code=$?
[ "$code" = 2 ]
grep -q 'no such file' err

# No way of passing the block model lets --out replace it.
ln dipping-bed.csv hard-link.csv
ln -s dipping-bed.csv link.csv
for out in dipping-bed.csv hard-link.csv link.csv; do
  for command in '"$PROGRAM" dipping-bed.csv' '< dipping-bed.csv "$PROGRAM" -' \
    'cat dipping-bed.csv | "$PROGRAM" -' 'cat dipping-bed.csv | "$PROGRAM" /dev/stdin' \
    'awk -F, "NR == 1 || \$1 <= 20" dipping-bed.csv | "$PROGRAM" -'; do
    code=0
    eval "$command" '$options --out "$out"' > report.txt 2> err || code=$?
    cmp "$out" "$project/examples/dipping-bed.csv"
    [ "$code" = 2 ]
  done
done
