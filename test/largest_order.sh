#!/bin/sh
# Runs the built program, $PROGRAM, on forty blocks that fill the largest grid.
set -e

printf 'name,x,y,value\nA,0,0,20\nB,4999,0,27\nC,0,4999,21\nD,4999,4999,28\n' > samples.csv
settings='--shape spherical --sill 15 --range 9000 --target 99'

# They're strips of 200 corners, with zigzag sides between them.
awk 'function corner(strip, side, k) {
    x = side == 0 ? 0 : side == 40 ? 4999 : side * 125 + k % 2 * 60
    printf "B%d,%d,%.1f\n", strip, x, k * 4999 / 99
  }
  BEGIN {
    print "name,x,y"
    for (strip = 0; strip < 40; strip++) {
      for (k = 0; k < 100; k++) corner(strip, strip, k)
      for (k = 99; k >= 0; k--) corner(strip, strip + 1, k)
    }
  }' > blocks.csv

# All 4999 by 4999 of their cells are capped, at 10 kg to the square metre.
"$PROGRAM" samples.csv $settings --cell 1 --blocks blocks.csv --dose 1000000 \
  --max-rate 100000 --format order --out order.csv 2> summary
[ "$(wc -l < order.csv)" -eq 41 ]
grep -qx "Product: 249900010 kg, leaving out 0 ha that's unsupported" summary
