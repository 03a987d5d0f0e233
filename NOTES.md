# Notes

## Open questions about the spec
None.

## Rules that must always hold
1. Every non-empty line below my headings is read as a sample, or in a blocks file as a corner, or the run is refused. No value that I give an option is dropped for a later one.
2. If my samples disagree at one spot, I'm told the name of each. They're never averaged, and none is picked for me.
3. A model that isn't positive definite for my samples gives me an explanation, and no map.
4. I never get an estimate for a cell outside the sampled area, or with too few samples nearby, or, if I gave blocks, outside them. Every other cell gets one. An outline changes nothing about the status, estimate or variance of a cell inside it.
5. A cell uses its nearest samples, even if one is nearer by only a millionth of the unit. Ties go to the western and then the southern, within the limit that README.md gives. The order of my rows never changes a cell, and when the two ranges are equal, the azimuth never changes which samples it uses.
6. An estimate is the weighted average of those samples whose weights sum to one and make the expected squared error least. Its variance is that error, and is never negative.
7. A map with a wild estimate always comes with the warning, and no other map does.
8. I'm told to fertilize just where the estimate is below my target, and by the difference.
9. A cell gets product just when it's in a block and its estimate is short. Its rate is then never below my minimum or above my maximum, and rounding never costs me an extra step, within the limit that README.md gives.
10. No ground is ordered for twice, and the order is just what the cells' rates add up to.
11. A run that's refused or cut short leaves my earlier map as it was. No run overwrites my samples, my blocks or a file that looks like either, however mine came in, within the limit that README.md gives.

## Other rules that a user would notice

### Files and options
- Column names ignore ASCII case and surrounding spaces. Other columns, whatever their names, and empty rows, wherever they are, are skipped. A column that's needed can't be repeated, and every other row needs a cell for each heading.
- A quote that's still open at the end of its line is reported as a cell that spans lines, whether or not a later quote closes it. So is a carriage return with no line feed after it, in quotes or not.
- Every row needs a name, whose surrounding spaces are ignored. A control character in a name is always shown as �. Samples' names may repeat, since messages also give the line.
- Coordinates are within a billion of zero. They're rounded to six decimal places before anything is judged, and two that then match are one location. Distances in options may have at most six places.
- Readings are from 0 to 1e15. A blank, negative or non-numeric reading, such as `-9999` or `<0.5`, stops the run with its line number.
- Readings at one location agree only if they're the same number. They then count as one sample.
- An empty row doesn't end a block. A corner in the middle of a straight side is allowed. An outline that doubles back along itself, as one with no area does, touches itself.

### Estimates and rates
- A model is also refused if its matrix is nearly singular, with an eigenvalue of at most a billionth of the sill. The matrix is that of all the samples, whatever `--bounds` or `--blocks` says.
- A grid of more than 25 million cells is refused. The spec gives no limit, but the plan is held in memory, and a slip in `--cell` would otherwise use it all.
- The sampled area includes its edge. A bay in an L-shaped vineyard is inside it, so there only the rule about nearby samples withholds an estimate.
- A sample on the search ellipse's edge is nearby, however narrow the ellipse. So is one that's beyond it by up to a trillionth of the squared radius.
- A cell centered exactly on a sample gets that reading and a variance of zero, even with a nugget, provided that it has enough neighbors.
- Weights can be negative, so an estimate can be below zero. It and its shortfall are reported as they are, with a warning.
- An estimate is rounded at the eleventh digit of its largest reading, so that a cell that's exactly at the target isn't short of it. Readings below 1e-12 get no such rounding, and a nearly singular model can be off by more.
- `--max-rate` needn't be a multiple of `--rate-step`, and may be below it. A cell counts as capped even if only the rounding up took it over the maximum.

### Results
- Cells are listed from west to east, with the northern row first. The CSV's amounts have six significant digits.
- A map's five bands divide its own range of values equally, so compare two maps by their legends. If its values differ by less than a billionth of their size, it has one band.
- A map on which every cell is unsupported is still written, with a warning and exit code 0.
- In the SVG, a sample that's off the map has no dot, and doesn't count toward shrinking the others. A dot's place is given to a tenth of a pixel, even when it has shrunk.
- With `--blocks`, every legend lists `outside the blocks` as its last shade, even if no cell is outside, and advice that would name `--bounds` names `--blocks`.
- A warning's count has commas from a thousand up, as in `1,200 estimates are`.
- `--out` is refused if it has just the same text as the samples, even if it's a copy, since they may have come from it through a pipe. It's also refused, with exit code 2, if it exists and can't be read, since it might hold samples.
- To `--out`, a file can look like samples though it couldn't be read as them, as when a heading is repeated or has a stray quote, or its lines end in carriage returns alone.
