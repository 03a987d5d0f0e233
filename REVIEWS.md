# Reviews

The three bugs below have since been fixed, and the owner has settled all eight questions. A repeated option (2) and names that differ only in case (6) are now refused. The rest stay as built.

## 2027-01-07, at 75b257c

One bug was found. The program wasn't changed.

### Bug: a need that's exactly a multiple of the step can get a whole step more

With these two files:

    samples.csv        blocks.csv
    name,x,y,value     name,x,y
    A,-20,-20,148      West,0,0
    B,250,-20,148      West,100,0
    C,-20,250,149      West,100,100
                       West,0,100

run:

    tmp/main samples.csv --blocks blocks.csv --target 150 --cell 10 --shape spherical \
      --sill 500 --nugget 20 --range 25 --radius 300 \
      --dose 30 --rate-step 50 --max-rate 150 --format order

**The right answer** is `West,1,0,1,0,50`. The samples are beyond the range from every cell and from each other, so each weighs a third. The estimate is 148⅓, the shortfall 1⅔, and the need exactly 50. That's a multiple of the step, so by README.md's rule for rates it isn't rounded up. Even a need that's a billionth over shouldn't be. NOTES.md says that an estimate is rounded at its eleventh digit, but not that this can change a rate.

**The program** gives `West,1,0,1,0,100`, with exit code 0 and no warning. Every cell in the block has the rate 100, so twice the product is ordered and spread. With `--rate-step 10` it orders 60 kg.

It also happens on the example survey, with the default step:

    tmp/main examples/north-block.csv --blocks examples/outlines.csv --nutrient potassium \
      --target 150 --cell 2 --shape spherical --sill 500 --nugget 500 --range 40 \
      --dose 3 --max-rate 150

Cell (194, 110) is short by ⅔, so it needs exactly 2, and it gets 3. There, 28 of about 2,200 short cells get a wrong rate. I only saw this where a cell's neighbors weigh the same, as they do with a pure nugget, or when they're all beyond the range.

### For the owner to decide

Each of these was seen. The documents allow them or don't say, but they could hurt.

1. **Should `--out` spare more kinds of samples file?** It replaces, with exit code 0, a lab's file that has semicolons or tabs, is in UTF-16, or has a title line above its headings. Those are the files that need a pipe, so `tr ';' , < lab.csv | krige /dev/stdin … --out lab.csv` loses the only copy. README.md's limit speaks only of "other headings".
2. **Should a repeated option be refused?** The last one wins, in silence. With the example's two blocks in a file each, `--blocks syrah.csv --blocks grenache.csv` orders 32 kg for Grenache and nothing for Syrah, where both need 44.
3. **Should a file that ends in mid-line bring a warning?** With its last two bytes cut off, the example survey's last reading is 17 and not 170, and it's mapped as such. A blocks file that loses whole lines can't be noticed at all: without its last corner, the example's order falls from 44 kg to 31.
4. **Should a shortfall that's only rounding get product?** NOTES.md says that a nearly singular model can leave a cell short that's exactly at the target. Take 151 at (2, -6), 155 at (1, 14) and 152 at (1, -3), with 149, 145 and 148 opposite them about (0, 0). With `--shape gaussian --sill 500 --range 200 --target 150`, cell (0, 0) is short by 1e-08. Any shortfall gets a rate, and that's now at least `--min-rate`.
5. **Should `--out` be checked again just before it's saved?** Samples that are copied to that path while the plan is being made are replaced by the map. A shell's `>>` isn't noticed either, as README.md says, though the next run then refused the file.

### What was tried, and held

- **Answers:** 500 random surveys with blocks, against a separate 50-digit solver. They had three shapes, anisotropy, lattices, and coordinates near a billion. In the 304 that were accepted, every block, estimate, variance, rate and order agreed. None of the others panicked or was refused for a negative variance.
- **Input:** odd numbers, byte-order marks, empty rows, markup and quotes in a block's name, samples given as blocks, the map piped back in, and the edges of `--min-rate` against the step and the maximum.
- **Saving:** links of both kinds, a named pipe, a folder, a full disk, and a kill during the write, which left the old result.
- **Size:** the largest grid as text (13 s) and SVG (7 s), 10,000 blocks (5 s), a round outline of 200,000 corners (3 s), and the largest coordinates, readings and rates. An outline with 20,000 corners on each of two north-south sides takes 16 s.

The SVG was only checked to be well formed, and wasn't looked at.

## 2027-01-07, at 65b0d34

A second review of the same code, which looked where the first didn't. It found two lesser bugs, and no wrong number or lost data. The program wasn't changed, so the bug and the questions above still stand.

### Bug: in the SVG, the samples' dots can hide nearly all the ground that's short

Take an estate with two parcels, each the example survey, 3 km apart:

    awk -F, -v OFS=, '{ print } NR > 1 { $1 = "E" $1; $2 += 3000; print }' \
      examples/north-block.csv > estate.csv
    tmp/main estate.csv --nutrient potassium --target 150 --cell 2 --shape spherical --sill 500 \
      --nugget 20 --range 110 --minor-range 60 --azimuth 60 --radius 60 --format svg --out map.svg

**The right answer** is a map "showing where to fertilize", as SPEC.md asks, on which each parcel's two short patches can be seen, at least by zooming in.

**The program** draws each parcel as a clump of opaque black and white dots, in all three panels. Of the 5,465 short cells, 5,292 (97%) have their centers under a dot, against 2% for one parcel alone. Zooming in doesn't uncover them, and no option leaves the dots out. Mapping each parcel by itself, with `--bounds`, gets around it. A single square survey has no gap to leave out: with 2,000 samples 28% of its short cells are hidden, and with 5,000 it's 69%.

### Bug: the same samples take four or five times as long at some distances apart

This is two parcels of 2,500 samples each, 24 km apart:

    awk -v n=5000 -v gap=24000 'BEGIN { print "name,x,y,value"; for (i = 0; i < n; i++) {
      j = i % (n/2)
      print "S" i "," (i >= n/2) * gap + j % 50 * 10 "," int(j/50) * 10 "," 100 + i * 37 % 100 } }' > two.csv
    tmp/main two.csv --target 150 --cell 10 --shape exponential --sill 500 --nugget 20 --range 100

**The right answer** comes in about the same time whatever the gap, since README.md has the time going by the number of samples. With `gap=30000` it takes 14 seconds, on a larger grid and with the same estimates.

**The program** takes 78 seconds, and 63 with `gap=12000`. With `n=10000` it takes 11 minutes, against under 3 with `gap=2000`. One parcel can be slow too: 5,000 samples about 25 m apart, in shuffled rows, took 76 seconds with `--shape exponential --range 10`, 37 with `--shape gaussian --range 30`, and 18 with `--shape spherical --range 60`. These times are from one Intel machine. It takes thousands of samples to matter.

### For the owner to decide

6. **Should block names that differ only in case be refused?** NOTES.md makes them two blocks. If the last three of Syrah's six corners in examples/outlines.csv are typed `syrah`, both halves pass as triangles. With README.md's order command, half the block's ground is then left out, and it's ordered 2 kg where it needs 13. There's no warning, though the order has an extra row.
7. **Should a `--cell` that's coarse for a block bring a warning?** README.md says that areas count whole cells, but not how far off they can be. On the example survey, take two blocks of 0.105 ha, from x = 91 to 106 and from 106 to 121, with y from 40 to 110. README.md's order command gives each 7 kg at `--cell 5`. At `--cell 10` they have 0.07 and 0.14 ha, and get 5 and 9 kg.
8. **Should blocks' names be kept apart in the SVG?** Side-by-side strips have their names on one line. For strips 20 m wide on the example survey they're centered 38 pixels apart, so names such as `Cabernet Franc` would overprint, and a long one in the westernmost strip would run off the picture.

### What was tried, and held

- **The SVG:** there was no browser, so its shapes were drawn by a small script and looked at. On the example, the cells, outlines, dots and legend's colors fit together. Its text was only judged by its coordinates.
- **Odd text:** 5,000 samples files with stray quotes, byte-order marks, control characters, Unicode spaces and markup. None panicked. Each of the 597 that were accepted kept all its samples, gave a well-formed SVG, and was refused as another run's `--out`.
- **Options:** `-o`, `--name=value`, the file last or after `--`, negative azimuths and bounds, odd spellings of numbers, and the largest `--max-neighbors`.
- **Saving:** two runs at once to one `--out`, which left one whole result each time; the samples' path with `/`, `/.` or `nope/../`; a name of 255 bytes; and standard streams that are closed or full.
- **Time:** lattices full of ties, and a radius that takes in all of 2,000 samples (8 s for 770,000 cells). 100,000 rows that repeat 400 locations take 26 s.
