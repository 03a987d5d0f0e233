# Reviews

## 2027-01-07, at 75b257c

One bug was found. The program wasn't changed.

### Bug: a need that's exactly a multiple of the step can get a whole step more

With these two files:

    samples.csv        blocks.csv
    name,x,y,value     name,x,y
    A,-20,-20,148      West,0,0
    B,250,-20,148      West,100,0
    C,-20,250,149      West,100,100
                       West,0,100

run:

    tmp/main samples.csv --blocks blocks.csv --target 150 --cell 10 --shape spherical \
      --sill 500 --nugget 20 --range 25 --radius 300 \
      --dose 30 --rate-step 50 --max-rate 150 --format order

**The right answer** is `West,1,0,1,0,50`. The samples are beyond the range from every cell and from each other, so each weighs a third. The estimate is 148⅓, the shortfall 1⅔, and the need exactly 50. That's a multiple of the step, so by README.md's rule for rates it isn't rounded up. Even a need that's a billionth over shouldn't be. NOTES.md says that an estimate is rounded at its eleventh digit, but not that this can change a rate.

**The program** gives `West,1,0,1,0,100`, with exit code 0 and no warning. Every cell in the block has the rate 100, so twice the product is ordered and spread. With `--rate-step 10` it orders 60 kg.

It also happens on the example survey, with the default step:

    tmp/main examples/north-block.csv --blocks examples/outlines.csv --nutrient potassium \
      --target 150 --cell 2 --shape spherical --sill 500 --nugget 500 --range 40 \
      --dose 3 --max-rate 150

Cell (194, 110) is short by ⅔, so it needs exactly 2, and it gets 3. There, 28 of about 2,200 short cells get a wrong rate. I only saw this where a cell's neighbors weigh the same, as they do with a pure nugget, or when they're all beyond the range.

### For the owner to decide

Each of these was seen. The documents allow them or don't say, but they could hurt.

1. **Should `--out` spare more kinds of samples file?** It replaces, with exit code 0, a lab's file that has semicolons or tabs, is in UTF-16, or has a title line above its headings. Those are the files that need a pipe, so `tr ';' , < lab.csv | krige /dev/stdin … --out lab.csv` loses the only copy. README.md's limit speaks only of "other headings".
2. **Should a repeated option be refused?** The last one wins, in silence. With the example's two blocks in a file each, `--blocks syrah.csv --blocks grenache.csv` orders 32 kg for Grenache and nothing for Syrah, where both need 44.
3. **Should a file that ends in mid-line bring a warning?** With its last two bytes cut off, the example survey's last reading is 17 and not 170, and it's mapped as such. A blocks file that loses whole lines can't be noticed at all: without its last corner, the example's order falls from 44 kg to 31.
4. **Should a shortfall that's only rounding get product?** NOTES.md says that a nearly singular model can leave a cell short that's exactly at the target. Take 151 at (2, -6), 155 at (1, 14) and 152 at (1, -3), with 149, 145 and 148 opposite them about (0, 0). With `--shape gaussian --sill 500 --range 200 --target 150`, cell (0, 0) is short by 1e-08. Any shortfall gets a rate, and that's now at least `--min-rate`.
5. **Should `--out` be checked again just before it's saved?** Samples that are copied to that path while the plan is being made are replaced by the map. A shell's `>>` isn't noticed either, as README.md says, though the next run then refused the file.

### What was tried, and held

- **Answers:** 500 random surveys with blocks, against a separate 50-digit solver. They had three shapes, anisotropy, lattices, and coordinates near a billion. In the 304 that were accepted, every block, estimate, variance, rate and order agreed. None of the others panicked or was refused for a negative variance.
- **Input:** odd numbers, byte-order marks, empty rows, markup and quotes in a block's name, samples given as blocks, the map piped back in, and the edges of `--min-rate` against the step and the maximum.
- **Saving:** links of both kinds, a named pipe, a folder, a full disk, and a kill during the write, which left the old result.
- **Size:** the largest grid as text (13 s) and SVG (7 s), 10,000 blocks (5 s), a round outline of 200,000 corners (3 s), and the largest coordinates, readings and rates. An outline with 20,000 corners on each of two north-south sides takes 16 s.

The SVG was only checked to be well formed, and wasn't looked at.
