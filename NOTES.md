# Notes

## Open questions about the spec
None.

## Rules that must always hold
1. If my samples disagree at one spot, I'm told the name of each. They're never averaged, and none is picked for me.
2. A model that isn't positive definite for my samples gives me an explanation, and no map.
3. I never get an estimate for a cell outside the sampled area, or with too few samples nearby, or, if I gave blocks, outside them. Every other cell gets one.
4. An estimate is the weighted average of the nearby samples whose weights sum to one and make the expected squared error least. Its variance is that error, and is never negative.
5. I'm told to fertilize just where the estimate is below my target, and by the difference.
6. A run that's refused or cut short leaves my earlier map as it was, and no run overwrites my samples or my blocks, within the limit that README.md gives.
7. Of equally near samples, the western comes first and then the southern, within the limit that README.md gives. A sample that's really nearer, even by a millionth of the unit, comes before them.
8. When the two ranges are equal, the azimuth never changes which samples a cell uses.
9. The order of my samples' rows never changes a cell.
10. Every non-empty line below my headings is read as a sample, or in a blocks file as a corner, or the run is refused.
11. `--out` never replaces a file that looks like samples or blocks, however mine came in.
12. A map with a wild estimate always comes with the warning, and no other map does.
13. No ground is ordered for twice, and the order is just what the cells' rates add up to.
14. A cell gets product just when it's in a block and its estimate is short, and never above my maximum rate.
15. An outline never changes the status, estimate or variance of a cell inside it.
16. I'm never given a rate that's above 0 and below my minimum.
17. Rounding never costs me an extra step of product, within the limit that README.md gives.
18. No value that I give an option is dropped for a later one.

## Other rules that a user would notice
- Samples that disagree stop the run, and aren't just left out.
- The sampled area is the convex hull of the samples, with its edge. A bay in an L-shaped vineyard is inside it, so there only the rule about nearby samples withholds an estimate.
- Weights can be negative, so an estimate can be below zero. It and its shortfall are reported as they are, with a warning.
- A warning's count has commas from a thousand up, as in `1,200 estimates are`.
- An estimate is rounded at the eleventh digit of its largest reading, so that a cell that's exactly at the target isn't short of it. Readings below 1e-12 get no such rounding, and a nearly singular model can be off by more.
- Sample positions are rounded to six decimal places, and two that then match are one location. Distances in options may have at most six places.
- Readings at one location agree only if they're the same number. They then count as one sample.
- Coordinates are within a billion of zero, and readings from 0 to 1e15. A blank, negative or non-numeric reading, such as `-9999` or `<0.5`, stops the run with its line number.
- Every sample needs a name. Names may repeat, since messages also give the line. A control character in a name is shown as �.
- A quote that's still open at the end of its line is reported as a cell that spans lines, whether or not a later quote closes it. So is a carriage return with no line feed after it, in quotes or not.
- Column names ignore ASCII case and surrounding spaces. Other columns, whatever their names, and empty rows, wherever they are, are skipped. A column that's needed can't be repeated, and every other row needs a cell for each heading.
- A model is also refused if its matrix is nearly singular, with an eigenvalue of at most a billionth of the sill. The matrix is that of all the samples, whatever `--bounds` or `--blocks` says.
- A negative variance at any cell that's kriged refuses the whole model, and not only that cell.
- A cell centered exactly on a sample gets that reading and a variance of zero, even with a nugget, provided that it has enough neighbors.
- A sample on the search ellipse's edge is nearby, however narrow the ellipse. So is one that's beyond it by up to a trillionth of the squared radius.
- Cells are centered on multiples of `--cell`, and listed from west to east, with the northern row first.
- A grid of more than 25 million cells is refused. The spec gives no limit, but the plan is held in memory, and a slip in `--cell` would otherwise use it all.
- `--out` is refused if it has just the same text as the samples, even if it's a copy, since they may have come from it through a pipe.
- An `--out` that exists and can't be read is refused with exit code 2, since it might hold samples.
- A file can look like samples though it couldn't be read as them, as when a heading is repeated or has a stray quote, or its lines end in carriage returns alone.
- A map on which every cell is unsupported is still written, with a warning and exit code 0.
- The CSV's amounts have six significant digits. A map's five bands divide its own range of values equally, so compare two maps by their legends. If its values differ by less than a billionth of their size, it has one band.
- In the SVG, a sample that's off the map has no dot, and doesn't count toward shrinking the others. A dot's place is given to a tenth of a pixel, even when it has shrunk.
- Corners are rounded to six decimal places, like samples, before anything is judged. A corner in the middle of a straight side is allowed. An outline that doubles back along itself, as one with no area does, touches itself.
- Blocks' names ignore surrounding spaces. Two that differ in the case of a letter outside A to Z, as `Côte` and `CÔte` do, are two blocks. An empty row doesn't end a block. A control character in a name is shown as � in the CSV and the order too.
- With `--blocks`, every legend lists `outside the blocks` as its last shade, even if no cell is outside, and advice that would name `--bounds` names `--blocks`.
- `--max-rate` needn't be a multiple of `--rate-step`, and may be below it. A cell counts as capped even if only the rounding up, or the raise for `--min-rate`, took it over the maximum.
- A `--min-rate` above `--max-rate` is refused even if no cell turns out to be short.
