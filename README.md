# krige

krige turns a vineyard's scattered soil samples into a map of where to fertilize. It lays a grid of square cells over the ground, and gives each cell an estimate of the nutrient, a measure of how uncertain that is, and its shortfall from your target. Where the samples can't support an estimate, it says so and gives none. If you give it your blocks' outlines, it also works out how much fertilizer to order for each.

## How it estimates

Soil that's close together tends to be alike. **Kriging** uses that to estimate a cell as a weighted average of the samples around it. It picks the weights that sum to one and make the expected squared error least. That error is the cell's **variance**, so the larger the variance, the less sure the estimate is.

The weights come from a **variogram**, which is a curve that says how much two readings tend to differ, given how far apart they were taken. krige doesn't work the curve out from your samples. You describe it with these options:

| Option | What it means |
|-|-|
| `--sill` | The **sill** is the top of the curve, where readings are too far apart to be related. It's in the square of the readings' unit, is usually near the variance of all your readings, and includes the nugget. |
| `--range` | The **range** is the distance at which the curve reaches the sill. |
| `--nugget` | The **nugget** is how much readings differ even side by side, as they do from lab error or patchy soil. It's in the sill's unit, and is 0 by default. |
| `--shape` | The curve rises in a `spherical`, `exponential`, `gaussian` or `linear` way. |
| `--azimuth`, `--minor-range` | Soil may stay alike for longer in one direction, which is called **anisotropy**. `--range` then applies along the azimuth, in degrees clockwise from north, and `--minor-range` across it. |

Some variograms give equations that can't be solved for your samples, or negative variances. Such a model isn't **positive definite**, and krige refuses it with advice on what to change. It also refuses samples that disagree at one location, and names them.

## Making a map

Put your samples in a CSV file with the columns `name`, `x` and `y`, and one for the nutrient. x runs east and y north, in one unit such as metres, so convert latitude and longitude first. The made-up survey in examples/north-block.csv begins like this:

    name,x,y,potassium
    R1-01,-2.6,-4.0,166
    R1-02,19.7,-1.0,172

Run `stet build`, which writes the program to tmp/main. This command then shows where that survey's potassium is below 150, in cells that are 20 metres wide:

    tmp/main examples/north-block.csv --nutrient potassium --target 150 \
      --shape spherical --sill 500 --nugget 20 --range 110 --radius 60 \
      --cell 20 --format text

It prints this map, and then two more like it, of the estimates and their uncertainty:

    North is up. The top left cell is centered on (0, 140).

    Shortfall: where to fertilize
    . . . . - - - - - - - - - -
    . . . - - - - 1 1 - - - - -
    . . - - - 1 3 4 2 1 - - - -
    . - - - 4 5 5 4 1 - - - - -
    . - - 3 5 5 3 - - - - 1 1 .
    . - 1 2 1 - - - - - - 2 2 .
    . - - - - - - - - - - 2 3 .
    - - - - - - - - - - 1 2 3 .

      -  none: at least 150
      1  0 to 5.123
      2  5.123 to 10.25
      3  10.25 to 15.37
      4  15.37 to 20.49
      5  20.49 to 25.61
      ?  unsupported: too few samples nearby
      .  unsupported: outside the sampled area

A summary follows on standard error:

    Sampled locations: 61
    Cells: 14 by 8, each 20 wide
    Estimated: 95
    Unsupported: 17 outside the sampled area, 0 with too few samples nearby
    Short of the target of 150: 28, by up to 25.61

To save the maps as a picture, use `--format svg --out tmp/map.svg` in place of `--format text`. With no `--format`, you get CSV with the columns `x,y,status,estimate,variance,shortfall`. The status is `estimated`, `unsupported:outside_sampled_area` or `unsupported:too_few_neighbors`, and an unsupported cell's last three fields are empty. `--help` lists every option.

A cell is unsupported if it's outside the **sampled area**, which is the shape that a string pulled tight around all the samples would enclose (their convex hull). It's also unsupported if it has too few samples nearby, which by default is fewer than three within `--radius`.

Look out for a warning of **wild estimates**. Those are above the file's highest reading, or below its lowest, by more than a quarter of the gap between the two. They're given as they are, and their variance can still be small. A larger `--nugget` or another `--shape` may help. Readings that are all equal never bring the warning.

## Ordering fertilizer

Put your blocks in a second CSV file, with the columns `name`, `x` and `y` and a row for each corner. Its coordinates and the samples' have to be in metres. `--dose` is the kilograms of product per hectare for each unit of shortfall, and it needs both `--blocks` and `--max-rate`.

    tmp/main examples/north-block.csv --nutrient potassium --target 150 \
      --shape spherical --sill 500 --nugget 20 --range 110 --radius 60 \
      --cell 2 --blocks examples/outlines.csv \
      --dose 4 --rate-step 10 --min-rate 25 --max-rate 150 --format order

That prints a row for each block:

    block,hectares,unsupported_ha,short_ha,capped_ha,kilograms
    Syrah,1.6,0.3,0.2552,0,13
    Grenache,1.902,0.1028,0.7144,0,34

The summary then ends with the total:

    Product: 47 kg, leaving out 0.4028 ha that's unsupported

A cell's rate is its shortfall times the dose, rounded up to a multiple of `--rate-step`, raised to `--min-rate` if it's too small to spread, and then cut to `--max-rate`. The capped hectares are those whose rate `--max-rate` lowered. Nothing is ordered for unsupported ground. Check that the order has just the blocks that you expect, since a misspelled name can split a block in two, and leave part of its ground out.

## Details and limits

### Samples and options
The samples file is UTF-8, and `--nutrient` names the column of readings, which is `value` by default. Each row has to be on one line. A file with a line break in any cell is refused, since a stray quote, such as a ditto mark, could otherwise hide the samples below it. That refuses a spreadsheet's wrapped notes too, so take out their line breaks.

An option that's given twice is refused, even with the same value or in another spelling, such as `-o` and `--out`. So all your blocks go in one file.

### The variogram
The exponential and gaussian shapes only get 95% of the way to the sill at the range. The linear shape is only sure to be valid for samples along one line, and the gaussian usually needs a nugget. If the two ranges are equal, the azimuth has no effect.

### Which samples a cell uses
A cell is estimated at its center, from the nearest `--max-neighbors` samples, which is 16 by default. They have to be in an ellipse that has the variogram's proportions and reaches `--radius`, which is the range by default. The cell is unsupported if that ellipse has fewer than `--min-neighbors`, which is 3 by default.

Nearness is measured in the variogram's proportions too. Of equally near samples, the western comes first, and then the southern. That holds for every tie if the two ranges are equal, or the azimuth is a multiple of 45 degrees. At other azimuths it holds for two samples exactly opposite each other about the cell. Any other tie may go either way, though never by the order of the file's rows.

### Blocks
The blocks file is read like the samples. Consecutive rows with one name are an outline's corners, in either direction. An outline may be concave, but it needs three corners, can't cross or touch itself, and has to get a cell. The file is refused if two names differ only in the case of the letters A to Z, such as `Syrah` and `syrah`, wherever their rows are. No other misspelling is noticed, and names are shown as you typed them.

A cell belongs to the first block in the file whose outline holds its center. A center on an outline counts as lying a hair east, and a far smaller hair north. The grid covers the outlines, so `--bounds` is refused. All the samples still count, but a cell in no block isn't kriged, and has the status `outside_blocks`. The CSV gains the column `block`, and the SVG draws and names the outlines.

### Rates and the order
With `--dose`, the CSV gains the column `rate`. `--rate-step` is 1 by default. `--format order` needs `--dose`. The order's areas count whole cells, so a smaller `--cell` follows the outlines more closely. Its kilograms are the sum of rate times area, rounded up once for each block.

`--min-rate` is the least that your spreader can deliver, in whole kilograms per hectare from 1 to 100,000. It needs `--dose`, and can't be above `--max-rate`. A rate that's above 0 but below it is raised to the smallest multiple of `--rate-step` that's at least the minimum. So with a minimum of 25 and a step of 10, rates of 10 and 20 become 30, and 0 stays 0. If that multiple is above `--max-rate`, the cell gets the maximum, and counts as capped. The CSV, the order and the total product all use the raised rates.

A cell's need is its shortfall times the dose. A need that's exactly a multiple of the step gets that multiple, and so does one that's over it by less than the **allowance for rounding**. That's a billionth of the need, plus the dose times one unit in the eleventh digit of the largest reading that the cell uses. For readings from 100 to 999, that unit is 0.00000001, and it's never more than 1. The allowance is at most half a step, and any shortfall gets at least one step, even if it's only rounding. Rounding can still raise a rate if the model is nearly singular, the readings are above 1e11, or the dose times that unit is half a step or more.

### The SVG's dots
The SVG has a dot for each sample. If a panel's dots, with their borders, would add up to more than a twentieth of the area of its estimated cells, they all shrink equally until they just fit that, so zoom in to see them. With no estimated cell, they keep their size.

### Saving
`--out` replaces an earlier result. It refuses your samples file, your blocks file, and any file that looks like either, which is one whose first non-empty row has the headings `name`, `x` and `y`. It doesn't recognize samples that are under other headings, have semicolons or tabs, are in UTF-16, or have a title above their headings. So if you convert such a file on its way in, `--out` can replace the original. The check comes at the start of the run, so a file that's put there later isn't noticed, and nor is a shell's `>` or `>>`.

### Exit codes
| Exit code | Meaning |
|-|-|
| 0 | The result was written. |
| 1 | Samples at one location disagree, or the model isn't positive definite. |
| 2 | An option, the samples file or the blocks file is wrong, or a block gets no cell. |
| 3 | The result couldn't be written. |

### Time and memory
On four cores, 2,000 samples and a million cells take about 5 seconds. The time to check the model grows with the cube of the samples, so it's 8 seconds for 5,000, and two minutes for 10,000. A cell's cost grows with the cube of its neighbors, so with 500 each, 10,000 cells take 15 seconds. The largest grid, of 25 million cells, takes half a minute and 1 GB, or 1.2 GB with blocks if it's about square. Forty blocks of 200 corners add about a tenth of a second to a million cells.

## How sure it is

What's proved holds for every input, and what's tested has only been tried on many. In short, the proofs cover which cells get an estimate or product, and how an order adds up. Kriging's arithmetic, and the exact rate that a cell gets, are only tested. Nothing proves that a run never crashes.

### Proved
Each of these is proved of the step that does the work. The next list has what lies around those steps.

- **Files.** If a file is accepted, every non-empty line below its headings has given a sample, or a block's corner. No blocks file is accepted in which two rows' names differ only in the case of A to Z, and the check for that refuses no other file.
- **Samples.** They're rejected just when two at one location disagree, and the rejection holds every such sample and no other. Otherwise each location is kept once, with a reading that you gave for it.
- **The grid.** Its cells are centered on multiples of `--cell`, and just cover the bounds. By default those are the smallest rectangle around the samples, or around the outlines if there are blocks. A grid is only refused for having too many cells.
- **Blocks.** A cell belongs to the first block whose outline holds its center, by the rule given above. It's marked `outside_blocks` just when there are blocks and it's in none.
- **Estimates.** Every other cell is judged at its own center, whatever the outlines are. It's outside the sampled area just when that center is outside the samples' convex hull. It has too few neighbors just when it's inside, with fewer than `--min-neighbors` samples nearby. Otherwise it has kriging's estimate from its neighbors, or the whole run is refused. Its shortfall is the target less the estimate where that's positive, and otherwise zero.
- **Neighbors.** A cell's neighbors are nearby samples, each used once and with its own reading. There are `--max-neighbors` of them, or all the nearby ones if that's fewer. Provided that the search allows enough for rounding, they're the nearest, with ties going west and then south. With equal ranges, nearness is the ordinary distance.
- **Rates.** A cell gets product just when it has an estimate that's below the target, so never outside the blocks. Its rate is then at least `--min-rate`, and at most `--max-rate`. The step that rounds a rate gives a multiple of `--rate-step`, or else `--max-rate`. It raises a rate that's above zero and below `--min-rate` to the smallest multiple that meets the minimum, or to `--max-rate` if that's lower, and it raises no other rate to meet the minimum.
- **The order.** A block's order adds up the rates of its own cells, and between them the blocks count every cell's rate once. Its kilograms are that sum times a cell's area, rounded up, and the total is the sum of those.
- **Wild estimates.** The summary warns of them just when some estimate is judged wild. None is judged so if it's between the lowest and highest readings, or if those are equal.
- **Maps.** A map shades a cell as unsupported, or as outside the blocks, just when it is. The shortfall map shades it as having enough just when its estimate meets the target.
- **Writing.** Nothing is written until the whole plan has been made without a refusal. What's written is that plan, or an order made from it. The CSV has one row for each cell, in order, made from that cell and its own center. `--out` is only saved to once it has been found not to be a file that was read, and not to look like samples or blocks.

### Only tested
- **Options.** Reading the options is only tested, and so is passing your samples, blocks and rate settings on to the proved steps. Each option is refused the second time, in any two of its spellings.
- **Files.** Reading the values on a line is only tested, and so is which other files are refused. Other columns and empty rows change no sample. A line break in any cell is refused, at the line where its row begins.
- **Blocks.** Joining corners into outlines is only tested, and so is refusing an outline that's faulty or gets no cell.
- **Estimates.** All of kriging's arithmetic is only tested. The weights sum to one and minimize the expected squared error, and the variance is that error. Rounding doesn't leave a cell short that's exactly at the target, within the limit that NOTES.md gives. Numbers below 1e-100 are dropped from the equations, since they'd only slow the run, and that changes no verdict on a model.
- **Neighbors.** Measuring which samples are nearby is only tested, and so is measuring nearness with unequal ranges. A sample on the search's edge is nearby and one just beyond it isn't, at any proportions, with the ellipse turned by quarter turns. That the search allows enough for rounding is only tested too, at any azimuth and proportions. The order of a cell's samples is also tested as a whole, on lattices of every size, and on near ties at any azimuth (test/near_ties.py). The order of the rows changes nothing, and nor does the azimuth if the ranges are equal.
- **Rates.** No proof ties a cell's rate to its shortfall times the dose, or covers the allowance for rounding. In the tests, a rate is what exact arithmetic gives from the readings, at many sizes of reading, and a shortfall that's beyond the allowance takes the next step.
- **The order.** Converting to hectares is only tested. So are the order's areas, and that the CSV shows the same rates.
- **Wild estimates.** The limit of a quarter is only tested.
- **Maps.** Drawing them, and the wording of any result, are only tested. Rounding draws no pattern on a map that has one value, and a legend's numbers are right to a twentieth of a band.
- **Writing.** Putting the right block's name on a row is only tested, and so is telling what looks like samples or blocks. A kill, a power cut or a failing disk leaves the old saved result or the new one.
- **Time.** slow/even_times.py, which is run by hand, checks that surveys of one size take about as long.

The built program is also compared with an independent textbook version (test/reference.py). They match in every row of the CSV, every cell of the text and SVG maps, the SVG's dots, the warnings about estimates, and what they refuse. The first 660 random surveys have every shape, anisotropy and equal ranges, lattices, distant parcels, bounds, repeated and disputed samples, wild estimates, and models on both sides of the margin. Another 300 have blocks, which overlap, are concave or faulty, and have sides that run through centers. Their rates and orders are compared too, and then again with a minimum rate. A further 100 have needs that are whole numbers.

### Checked on every run
- The covariance matrix of all the samples is positive definite. The check itself is only tested.
- No cell's variance is negative. One that's below zero by no more than rounding is given as zero, and any other refuses the model.
