# krige

Maps a vineyard's soil nutrient from scattered samples by ordinary kriging. Each cell of a grid gets an estimate, a prediction variance and its shortfall from your target, unless the samples or the model can't support one. Given your blocks, it also works out how much fertilizer to order for each.

## Running it

Build it with `stet build`, which writes tmp/main. Then try the made-up survey in examples/:

    settings="--nutrient potassium --target 150 --shape spherical --sill 500 --nugget 20
              --range 110 --minor-range 60 --azimuth 60 --radius 60"
    tmp/main examples/north-block.csv $settings --cell 10 --format text
    tmp/main examples/north-block.csv $settings --cell 2 --format svg --out tmp/map.svg
    tmp/main examples/north-block.csv $settings --cell 5 --out tmp/plan.csv
    tmp/main examples/north-block.csv $settings --cell 2 --blocks examples/outlines.csv \
      --dose 4 --rate-step 10 --min-rate 25 --max-rate 150 --format order

`--help` lists every option. One that's given twice is refused, even with the same value or in another spelling, such as `-o` and `--out`. So all your blocks go in one file.

**Samples** are a UTF-8 CSV file with the columns `name`, `x`, `y` and the one that `--nutrient` names (`value` by default). x runs east and y north, in one unit such as metres, so convert latitude and longitude first. Each row has to be on one line. A file with a line break in any cell is refused, since a stray quote, such as a ditto mark, could otherwise hide the samples below it. That refuses a spreadsheet's wrapped notes too, so take out their line breaks.

**The variogram** has a `--shape` of `spherical`, `exponential`, `gaussian` or `linear`. `--sill` is its top, and includes the `--nugget`. It gets there at `--range`, or 95% of the way for the exponential and gaussian shapes. For anisotropy, `--range` applies along `--azimuth`, in degrees clockwise from north, and `--minor-range` across it. If the two are equal, the azimuth has no effect. The linear shape is only sure to be valid for samples along one line, and the gaussian usually needs a nugget.

**A cell** is estimated at its center, from the nearest `--max-neighbors` (16) samples in an ellipse that has the variogram's proportions and reaches `--radius` (the range). It's unsupported if it's outside the samples' convex hull, or the ellipse has fewer than `--min-neighbors` (3).

**Nearness** is measured in the variogram's proportions too. Of equally near samples, the western comes first, and then the southern. That holds for every tie if the two ranges are equal, or the azimuth is a multiple of 45 degrees. At other azimuths it holds for two samples exactly opposite each other about the cell, and any other tie may go either way, though never by the order of the file's rows.

**The result** is CSV with the columns `x,y,status,estimate,variance,shortfall`. The status is `estimated`, `unsupported:outside_sampled_area` or `unsupported:too_few_neighbors`, and an unsupported cell's last three fields are empty. The `text` and `svg` formats draw maps of the shortfall, the estimate and its uncertainty. A summary goes to standard error.

The SVG has a dot for each sample. If a panel's dots, with their borders, would add up to more than a twentieth of the area of its estimated cells, they all shrink equally until they just fit that, so zoom in to see them. With no estimated cell, they keep their size.

**Blocks.** `--blocks` names a CSV file with the columns `name`, `x` and `y`, which is read like the samples. Consecutive rows with one name are an outline's corners, in either direction. It may be concave, but needs three corners, can't cross or touch itself, and has to get a cell. A cell belongs to the first block in the file whose outline holds its center. A center on an outline counts as lying a hair east, and a far smaller hair north. The grid covers the outlines, so `--bounds` is refused. All the samples still count, but a cell in no block isn't kriged, and has the status `outside_blocks`. The CSV gains the column `block`, and the SVG draws and names the outlines.

A blocks file is refused if two names differ only in the case of the letters A to Z, such as `Syrah` and `syrah`, wherever their rows are. Other misspellings can still split a block in two, and leave part of its ground out of the order. So check that the order has just the blocks that you expect. Names are shown as you typed them.

**Rates.** `--dose` is the kilograms of product per hectare for each unit of shortfall. It needs `--blocks` and `--max-rate`, and coordinates in metres. A cell's rate is its shortfall times the dose, rounded up to a multiple of `--rate-step` (1), and then cut to `--max-rate`. The CSV gains the column `rate`, and the summary ends with the total product.

**The allowance for rounding.** A need that's exactly a multiple of the step gets that multiple. So does one that's over it by less than the allowance, which is a billionth of the need, plus the dose times one unit in the eleventh digit of the largest reading that the cell uses. For readings from 100 to 999, that unit is 0.00000001, and it's never more than 1. The allowance is at most half a step, and any shortfall gets at least one step, even if it's only rounding. Rounding can still raise a rate if the model is nearly singular, the readings are above 1e11, or the dose times that unit is half a step or more.

`--min-rate` is the least that your spreader can deliver, in whole kilograms per hectare from 1 to 100,000. It needs `--dose`, and can't be above `--max-rate`. A rate that's above 0 but below it is raised to the smallest multiple of `--rate-step` that's at least the minimum. So with a minimum of 25 and a step of 10, rates of 10 and 20 become 30, and 0 stays 0. If that multiple is above `--max-rate`, the cell gets the maximum, and counts as capped. The CSV, the order and the total product all use the raised rates.

**The order.** With `--dose`, `--format order` writes a row for each block, with the columns `block,hectares,unsupported_ha,short_ha,capped_ha,kilograms`. Areas count whole cells, so a smaller `--cell` follows the outlines more closely. Capped cells are those whose rate `--max-rate` lowered. Kilograms are the sum of rate times area, rounded up once for each block. Nothing is ordered for unsupported ground.

**A wild estimate** is one that's above the file's highest reading, or below its lowest, by more than a quarter of the gap between them. It's given as it is, but the summary warns of it, since its variance can still be small. A larger `--nugget` or another `--shape` may help. Readings that are all equal never bring the warning.

**`--out`** replaces an earlier result, but refuses your samples file, your blocks file, and any file that looks like either: one whose first non-empty row has the headings `name`, `x` and `y`. It doesn't recognize samples that are under other headings, have semicolons or tabs, are in UTF-16, or have a title above their headings. So if you convert such a file on its way in, `--out` can replace the original. A shell's `>` or `>>` isn't noticed either.

| Exit code | Meaning |
|-|-|
| 0 | The result was written. |
| 1 | Samples at one location disagree, or the model isn't positive definite. |
| 2 | An option, the samples file or the blocks file is wrong, or a block gets no cell. |
| 3 | The result couldn't be written. |

On four cores, 2,000 samples and a million cells take about 5 seconds. Checking the model grows with the cube of the samples: 8 seconds for 5,000, and two minutes for 10,000. A cell's cost grows with the cube of its neighbors: with 500 each, 10,000 cells take 15 seconds. The largest grid, of 25 million cells, takes half a minute and 1 GB, or 1.2 GB with blocks if it's about square. Forty blocks of 200 corners add about a tenth of a second to a million cells.

## How sure it is

**Proved**

These rules are proved of the steps that do the work. What lies around those steps is only tested: reading the options, passing your samples, blocks and rate settings on to them, and wording or drawing what they find. Nothing proves that a run never crashes.

- If a samples file is accepted, every non-empty line below its headings has given a sample. The same reader gives a corner for each such line of a blocks file. Reading the values on a line, joining corners into outlines, and which other files and outlines are refused, are only tested.
- No blocks file is accepted in which two rows' names differ only in the case of A to Z, and the check for that refuses no other file.
- Samples are rejected just when two at one location disagree, and the rejection holds every such sample and no other. Otherwise each location is kept once, with a reading that you gave for it.
- The grid's cells are centered on multiples of `--cell`, and just cover the bounds. By default those are the smallest rectangle around the samples, or around the outlines if there are blocks. A grid is only refused for having too many cells.
- A cell belongs to the first block whose outline holds its center, by the rule under "Blocks". It's marked `outside_blocks` just when there are blocks and it's in none. Refusing a block that gets no cell is only tested.
- Every other cell is judged at its own center, whatever the outlines are. It's outside the sampled area just when that center is outside the samples' convex hull. It has too few neighbors just when it's inside, with fewer than `--min-neighbors` samples nearby. Otherwise it has kriging's estimate from its neighbors, or the whole run is refused. Measuring which samples are nearby, and kriging's arithmetic, are only tested.
- A cell's neighbors are nearby samples, each used once and with its own reading. There are `--max-neighbors` of them, or all the nearby ones if that's fewer.
- The neighbors are the nearest samples, with ties going west and then south, **provided that** the search allows enough for rounding. That allowance is only tested. With equal ranges, nearness is the ordinary distance. With unequal ones, how it's measured is only tested.
- A shortfall is the target less the estimate where that's positive, and otherwise zero.
- A cell gets product just when it has an estimate that's below the target, so never outside the blocks. Its rate is then at least `--min-rate`, and at most `--max-rate`. **Where it falls between them is only tested:** no proof ties a cell's rate to its shortfall times the dose, or covers the allowance for rounding.
- The step that rounds a rate gives a multiple of `--rate-step`, or else `--max-rate`. It raises a rate that's above zero and below `--min-rate` to the smallest multiple that meets the minimum, or to `--max-rate` if that's lower. It raises no other rate to meet the minimum.
- A block's order adds up the rates of its own cells, and between them the blocks count every cell's rate once. Its kilograms are that sum times a cell's area, rounded up, and the total is the sum of those. Converting to hectares, the order's areas, and that the CSV shows the same rates, are only tested.
- The summary warns of wild estimates just when some were counted. An estimate is never judged wild if it's between the lowest and highest readings, or if those are equal. The limit of a quarter, and the counting, are only tested.
- A map shades a cell as unsupported, or as outside the blocks, just when it is. The shortfall map shades it as having enough just when its estimate meets the target.
- Nothing is written until the whole plan has been made without a refusal. What's written is that plan, or an order made from it. The CSV has one row for each cell, in order, made from that cell and its own center. Putting the right block's name on a row is only tested.
- `--out` is only saved to once it has been found not to be a file that was read, and not to look like samples or blocks. Telling what looks like them is only tested. The check comes at the start of the run, so a file that's put there later isn't noticed.

**Checked on every run**
- The covariance matrix of all the samples is positive definite. The check itself is tested.
- No cell's variance is negative. One that's below zero by no more than rounding is given as zero, and any other refuses the model.

**Only tested**
- The weights sum to one and minimize the expected squared error, and the variance is that error.
- The built program matches an independent textbook version (test/reference.py) in every row of the CSV, every cell of the text and SVG maps, the SVG's dots, in its warnings about estimates, and in what it refuses. The 660 random surveys have every shape, anisotropy and equal ranges, lattices, distant parcels, bounds, repeated and disputed samples, wild estimates, and models on both sides of the margin. Another 300 have blocks, which overlap, are concave or faulty, and have sides that run through centers. Their rates and orders are compared too, and then again with a minimum rate. A further 100 have needs that are whole numbers.
- A rate is what exact arithmetic gives from the readings, at many sizes of reading, and a shortfall that's beyond the allowance takes the next step.
- A sample on the search's edge is nearby and one just beyond it isn't, at any proportions. The test turns the ellipse by quarter turns.
- Rounding stays well within the search's margin, at any azimuth and proportions. The order of a cell's samples is also tested as a whole, on lattices of every size, and on near ties at any azimuth (test/near_ties.py).
- Rounding doesn't leave a cell short that's exactly at the target, within the limit that NOTES.md gives, or draw a pattern on a map that has one value. A legend's numbers are right to a twentieth of a band.
- Other columns and empty rows change no sample. A line break in any cell is refused, at the line where its row begins.
- Each option is refused the second time, in any two of its spellings.
- Numbers below 1e-100 are dropped from the equations, since they'd only slow the run, and that changes no verdict on a model. slow/even_times.py, which is run by hand, checks that surveys of one size take about as long.
- The order of the rows changes nothing, and nor does the azimuth if the ranges are equal.
- A kill, a power cut or a failing disk leaves the old saved result or the new one.
