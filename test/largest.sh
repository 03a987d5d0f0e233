#!/bin/sh
# Runs the built program, $PROGRAM, on a large survey and on the largest grid.
set -e

# Prints a survey of $1 by $1 samples that spans 0 to 4999 each way.
survey() {
  awk -v side="$1" 'BEGIN {
    print "name,x,y,value"
    for (i = 0; i < side * side; i++)
      printf "S%d,%.3f,%.3f,%d\n", i, i % side * 4999 / (side - 1),
        int(i / side) * 4999 / (side - 1), 20 + i * 7 % 13
  }'
}

settings='--shape exponential --sill 15 --nugget 1 --range 4000 --target 25'

survey 50 > dense.csv
"$PROGRAM" dense.csv $settings --cell 10 --radius 400 --format svg --out map.svg 2> summary
grep -qx 'Sampled locations: 2500' summary
grep -qx 'Estimated: 250000' summary
tail -n 1 map.svg | grep -qx '</svg>'

survey 3 > sparse.csv
lines=$("$PROGRAM" sparse.csv $settings --cell 1 2> summary | wc -l)
[ "$lines" -eq 25000001 ]
grep -qx 'Estimated: 25000000' summary
