#!/usr/bin/env python3
"""Compares all that the built program prints with a plain textbook version, on random surveys.

It shares no method with the program: it solves the variogram form of the equations by Gaussian
elimination, finds the sampled area from the samples' bearings, and judges a model by its
eigenvalues. Here a position is a whole number of millionths, so that ties and edges are exact.
It finds a cell's block by really moving its center by the two hairs, and looking north.
"""
import csv
import math
import os
import random
import re
import subprocess
from collections import Counter
from dataclasses import dataclass
from decimal import Decimal
from fractions import Fraction
from xml.etree import ElementTree

UNIT = 10**6
COMPASS = [(0, 1), (1, 1), (1, 0), (1, -1), (0, -1), (-1, -1), (-1, 0), (-1, 1)]
CURVES = {
    "spherical": lambda h: 1.5 * h - 0.5 * h**3 if h < 1 else 1,
    "exponential": lambda h: 1 - math.exp(-3 * h),
    "gaussian": lambda h: 1 - math.exp(-3 * h * h),
    "linear": lambda h: min(h, 1),
}

# Counts the kinds of case that came up, so that none can drop out of the draws unnoticed.
seen = Counter()


@dataclass
class Amounts:
    """What an estimated cell has. The largest reading that it uses sets its rate's allowance."""

    estimate: float
    variance: float
    shortfall: float
    largest_reading: float


@dataclass
class Plan:
    """`owners` has each center's block or "", and `cells` its status and any Amounts."""

    xs: list
    ys: list
    owners: dict
    cells: dict

    def count(self, status):
        return sum(own == status for own, _ in self.cells.values())


class Refusal(Exception):
    """The message has to hold `kind` and `detail`, and to name just the `samples`, if given."""

    def __init__(self, exit_code, kind, detail="", samples=None):
        self.exit_code, self.kind, self.detail, self.samples = exit_code, kind, detail, samples


def millionths(length):
    return round(Fraction(length) * UNIT)


def spell(length):
    whole, part = divmod(abs(length), UNIT)
    return f"{'-' * (length < 0)}{whole}.{part:06}".rstrip("0").rstrip(".")


def with_defaults(options):
    defaults = {"nugget": 0, "azimuth": 0, "min-neighbors": 3, "max-neighbors": 16}
    return {**defaults, "minor-range": options["range"], "radius": options["range"], **options}


def squared_separation(options, a, b):
    """The part across the azimuth is stretched. It's exact wherever README.md says ties are."""
    azimuth = 0 if options["range"] == options["minor-range"] else options["azimuth"]
    x, y = b[0] - a[0], b[1] - a[1]
    if azimuth % 45 == 0:
        (east, north), divide = COMPASS[int(azimuth // 45) % 8], Fraction
    else:
        east, north = math.sin(math.radians(azimuth)), math.cos(math.radians(azimuth))
        divide = lambda top, bottom: top / bottom
    along = (x * east + y * north) * options["minor-range"]
    across = (x * north - y * east) * options["range"]
    scale = (east**2 + north**2) * (options["minor-range"] * UNIT) ** 2
    return divide(along**2 + across**2, scale)


def variogram(options, a, b):
    if a == b:
        return 0
    rise = CURVES[options["shape"]](math.sqrt(squared_separation(options, a, b)) / options["range"])
    return options["nugget"] + (options["sill"] - options["nugget"]) * rise


def is_surrounded(cell, places):
    """A cell is outside if all the bearings are less than half a turn on from one of them."""
    offsets = [(x - cell[0], y - cell[1]) for x, y in places]
    return not any(
        all((x * v - y * u, x * u + y * v) > (0, 0) for u, v in offsets) for x, y in offsets
    )


def solve(matrix, right):
    rows = [row + [value] for row, value in zip(matrix, right)]
    for k in range(len(rows)):
        rows[k:] = sorted(rows[k:], key=lambda row: -abs(row[k]))
        pivot = [value / rows[k][k] for value in rows[k]]
        rows = [[a - row[k] * b for a, b in zip(row, pivot)] for row in rows]
        rows[k] = pivot
    return [row[-1] for row in rows]


def least_eigenvalue(matrix):
    """This is Jacobi's method, which turns each pair of axes until only the diagonal is left."""
    rows = [list(row) for row in matrix]
    pairs = [(p, q) for q in range(len(rows)) for p in range(q)]
    while any(abs(rows[p][q]) > 1e-14 for p, q in pairs):
        for p, q in pairs:
            if abs(rows[p][q]) <= 1e-14:
                continue
            gap = rows[q][q] - rows[p][p]
            angle = math.atan(2 * rows[p][q] / gap) / 2 if gap else math.pi / 4
            cos, sin = math.cos(angle), math.sin(angle)
            for row in rows:
                row[p], row[q] = cos * row[p] - sin * row[q], sin * row[p] + cos * row[q]
            both = list(zip(rows[p], rows[q]))
            rows[p] = [cos * a - sin * b for a, b in both]
            rows[q] = [sin * a + cos * b for a, b in both]
    return min(rows[i][i] for i in range(len(rows)))


def expected_cell(options, readings, cell):
    if not is_surrounded(cell, readings):
        return "unsupported:outside_sampled_area", None

    # Of equally near samples, the western sorts first, and then the southern.
    ranked = sorted((squared_separation(options, cell, at), at) for at in readings)
    edge, most = options["radius"] ** 2, options["max-neighbors"]
    ranked = [(square, at) for square, at in ranked if square <= edge]
    seen["a sample on the search's edge"] += any(square == edge for square, _ in ranked)
    if len(ranked) < options["min-neighbors"]:
        return "unsupported:too_few_neighbors", None

    if cell in readings:
        seen["a cell on a sample"] += 1
        estimate, variance, near = readings[cell], 0, [cell]
    else:
        if len(ranked) > most and ranked[most - 1][0] == ranked[most][0]:
            seen["a tie for last place"] += 1
        near = [at for _, at in ranked[:most]]
        matrix = [[variogram(options, a, b) for b in near] + [1] for a in near]
        matrix.append([1] * len(near) + [0])
        right = [variogram(options, a, cell) for a in near] + [1]
        solution = solve(matrix, right)
        estimate = sum(weight * readings[at] for weight, at in zip(solution, near))
        variance = sum(a * b for a, b in zip(solution, right))
    shortfall = max(options["target"] - estimate, 0)
    return "estimated", Amounts(estimate, variance, shortfall, max(readings[at] for at in near))


def sides(corners):
    """A repeated corner only makes a side of no length."""
    return [(a, b) for a, b in zip(corners, corners[1:] + corners[:1]) if a != b]


def shared_points(first, second):
    """Returns 0, 1 or infinity, by solving for how far along each side they meet."""
    (a, b), (c, d) = first, second
    r, s, gap = [(to[0] - start[0], to[1] - start[1]) for start, to in ((a, b), (c, d), (a, c))]
    cross = lambda u, v: u[0] * v[1] - u[1] * v[0]
    if cross(r, s):
        return int(all(0 <= Fraction(cross(gap, side), cross(r, s)) <= 1 for side in (r, s)))
    start, end = max(min(first), min(second)), min(max(first), max(second))
    return 0 if cross(gap, r) or start > end else 1 if start == end else math.inf


def is_simple(corners):
    ring = sides(corners)
    return len(ring) >= 3 and all(
        shared_points(ring[i], ring[j]) == (j - i in (1, len(ring) - 1))
        for j in range(len(ring))
        for i in range(j)
    )


def expected_block(blocks, cell):
    x, y = cell[0] + Fraction(1, 10**20), cell[1] + Fraction(1, 10**40)
    for name, corners in blocks.items():
        winding = sum(
            1 if ax < bx else -1
            for (ax, ay), (bx, by) in sides(corners)
            if min(ax, bx) < x < max(ax, bx) and ay + (by - ay) * (x - ax) / (bx - ax) > y
        )
        if winding:
            return name
    return ""


def uncut_rate(options, amounts):
    dose, step = Fraction(options["dose"]), options.get("rate-step", 1)
    need, digit = Fraction(amounts.shortfall) * dose, 0
    if amounts.largest_reading:
        digit = min(Fraction(10) ** (Decimal(amounts.largest_reading).adjusted() - 10), 1)
    allowance = min(need / 10**9 + digit * dose, Fraction(step, 2))
    rate = step * max(need // step + (need % step >= allowance), 1) if need else 0
    seen["a need that's a multiple"] += need > 0 and abs(need - rate) < allowance
    while 0 < rate < options.get("min-rate", 0):
        rate += step
        seen["a step up to the minimum"] += 1
        seen["raised over the maximum"] += rate > options["max-rate"]
    return rate


def expected_grid(options, places):
    """Returns the centers' x from west to east, and their y from north to south."""
    if "bounds" in options:
        west, south, east, north = map(millionths, options["bounds"].split(","))
    else:
        xs, ys = zip(*(sum(options["blocks"].values(), []) if "blocks" in options else places))
        west, south, east, north = min(xs), min(ys), max(xs), max(ys)

    def centers(low, high):
        size = millionths(options["cell"])
        around = (n * size for n in range(low // size - 1, high // size + 2))
        return [at for at in around if 2 * at - size <= 2 * high and 2 * low < 2 * at + size]

    return centers(west, east), centers(south, north)[::-1]


def refuse_bad_input(samples, options):
    """Raises the first Refusal that's due before the grid is laid."""
    if options.get("min-rate", 0) > options.get("max-rate", 0):
        raise Refusal(2, "--min-rate can't be above --max-rate")

    blocks = options.get("blocks", {})
    if any(max(map(abs, at)) > 10**9 * UNIT for corners in blocks.values() for at in corners):
        raise Refusal(2, "has to be a number from")
    for name, corners in blocks.items():
        if not is_simple(corners):
            raise Refusal(2, "the outline of", f'block "{name}"')

    readings = dict(samples)
    disputed = {at for at, reading in samples if readings[at] != reading}
    if disputed:
        guilty = [(f"S{i}", str(i + 2)) for i, (at, _) in enumerate(samples) if at in disputed]
        raise Refusal(1, "samples at one location disagree", samples=guilty)


def refuse_bad_model(options, readings):
    sill = options["sill"]
    correlations = [[1 - variogram(options, a, b) / sill for b in readings] for a in readings]
    least = least_eigenvalue(correlations)
    seen["an eigenvalue that's clearly negative"] += least < -1e-3
    seen["an eigenvalue just under the margin"] += 5e-10 < least <= 1e-9
    seen["an eigenvalue just over the margin"] += 1e-9 < least < 2e-9
    if least <= 1e-9:
        raise Refusal(1, "matrix for these samples isn't positive definite")


def expected_plan(samples, options):
    """Raises the first Refusal that's due, if any is."""
    refuse_bad_input(samples, options)
    readings, blocks = dict(samples), options.get("blocks", {})
    xs, ys = expected_grid(options, readings)
    owners = {(x, y): expected_block(blocks, (x, y)) for y in ys for x in xs}
    for name in blocks:
        if name not in owners.values():
            raise Refusal(2, "gets no cell", f'block "{name}"')

    refuse_bad_model(options, readings)
    outside = ("outside_blocks", None)
    cells = {
        at: outside if blocks and not name else expected_cell(options, readings, at)
        for at, name in owners.items()
    }
    for (x, y), (_, amounts) in cells.items():
        if amounts and amounts.variance < 0:
            raise Refusal(1, "it gives a negative variance", f"at ({spell(x)}, {spell(y)}),")

    seen["samples that agree"] += len(readings) < len(samples)
    seen["a map"] += 1
    return Plan(xs, ys, owners, cells)


def run(samples, options):
    with open("survey.csv", "w") as file:
        file.write("name,x,y,value\n")
        for index, ((x, y), reading) in enumerate(samples):
            file.write(f"S{index},{spell(x)},{spell(y)},{reading}\n")

    if "blocks" in options:
        with open("blocks.csv", "w", newline="") as file:
            writer = csv.writer(file)
            writer.writerow(["name", "x", "y"])
            for name, corners in options["blocks"].items():
                writer.writerows([name, spell(x), spell(y)] for x, y in corners)
        options = {**options, "blocks": "blocks.csv"}

    command = [os.environ["PROGRAM"], "survey.csv"] + [f"--{k}={v}" for k, v in options.items()]
    return subprocess.run(command, capture_output=True, text=True)


def extra_columns(options, plan):
    """Returns each cell's text in any columns that follow the shortfall."""
    columns = {"block": plan.owners} if "blocks" in options else {}
    if "dose" in options:
        columns["rate"] = {
            at: str(min(uncut_rate(options, amounts), options["max-rate"])) if amounts else ""
            for at, (_, amounts) in plan.cells.items()
        }
    return columns


def check_rows(printed, options, plan):
    cells, extras = plan.cells, extra_columns(options, plan)
    heading, *rows = printed.splitlines()
    assert heading == ",".join(["x,y,status,estimate,variance,shortfall", *extras]), heading
    assert len(rows) == len(cells), (len(rows), len(cells))
    for row, ((x, y), (status, amounts)) in zip(rows, cells.items()):
        [all_fields] = csv.reader([row])
        fields, rest = all_fields[:6], all_fields[6:]
        assert rest == [column[x, y] for column in extras.values()], row
        assert len(fields) == 6 and fields[:3] == [spell(x), spell(y), status], (row, x, y, status)
        if amounts is None:
            assert fields[3:] == ["", "", ""], row
        else:
            # The program prints six significant digits.
            shown = amounts.estimate, amounts.variance, amounts.shortfall
            for text, amount in zip(fields[3:], shown, strict=True):
                assert math.isclose(float(text), amount, rel_tol=6e-6), (row, amounts)
        seen[status] += 1


def check_order(result, options, plan):
    area = Fraction(millionths(options["cell"]), 100 * UNIT) ** 2
    hectares = lambda count: f"{float(count * area):g}"
    rows = [["block", "hectares", "unsupported_ha", "short_ha", "capped_ha", "kilograms"]]
    total = left_out = 0
    for name in options["blocks"]:
        own = [amounts for at, (_, amounts) in plan.cells.items() if plan.owners[at] == name]
        uncut = [uncut_rate(options, amounts) for amounts in own if amounts and amounts.shortfall]
        capped = sum(rate > options["max-rate"] for rate in uncut)
        kilograms = math.ceil(sum(min(rate, options["max-rate"]) * area for rate in uncut))
        counts = [len(own), own.count(None), len(uncut), capped]
        rows.append([name, *map(hectares, counts), str(kilograms)])
        total, left_out = total + kilograms, left_out + own.count(None)
        seen["a block that's partly capped"] += 0 < capped < len(uncut)

    assert list(csv.reader(result.stdout.splitlines())) == rows, (result.stdout, rows)
    product = f"\nProduct: {total} kg, leaving out {hectares(left_out)} ha that's unsupported\n"
    assert result.stderr.endswith(product), (result.stderr, product)


def expected_maps(cells):
    """Returns the symbols that each cell may have, in each of the three maps."""
    marks = {"unsupported:outside_sampled_area": ".", "unsupported:too_few_neighbors": "?"}
    marks["outside_blocks"] = "~"
    estimated = {at: amounts for at, (_, amounts) in cells.items() if amounts}
    shortfalls = {at: amounts.shortfall for at, amounts in estimated.items() if amounts.shortfall}
    estimates = {at: amounts.estimate for at, amounts in estimated.items()}
    deviations = {at: math.sqrt(amounts.variance) for at, amounts in estimated.items()}

    def bands(value, low, high):
        """Rounding decides between two bands for a value that's on the line between them."""
        slack = 1e-9 * max(abs(low), abs(high))
        edges = [low + (high - low) * n / 5 for n in range(6)]
        return [str(n + 1) for n in range(5) if edges[n] - slack <= value <= edges[n + 1] + slack]

    maps = []
    for values in shortfalls, estimates, deviations:
        low = 0 if values is shortfalls else min(values.values(), default=0)
        high = max(values.values(), default=0)
        maps.append([
            bands(values[at], low, high) if at in values else [marks.get(status, "-")]
            for at, (status, _) in cells.items()
        ])
    return maps


def text_maps(printed):
    blocks = [block.splitlines()[1:] for block in printed.split("\n\n")[1::2]]
    return [[row.split(" ") for row in block] for block in blocks]


def svg_maps(printed, columns, rows):
    """Reads each panel's colors back as the symbols of the text format, by its own legend."""
    maps = []
    for panel in ElementTree.fromstring(printed).findall("{*}g"):
        squares, legend = panel.findall("{*}g/{*}g")
        colors = [key.get("fill") for key in legend.findall("{*}rect")]
        meanings = [label.text for label in legend.findall("{*}text")]
        marks = {"none:": "-", "unsupported: too few": "?", "unsupported: outside": "."}
        marks["outside the blocks"] = "~"
        bands, symbols = iter("12345"), {}
        for color, meaning in zip(colors, meanings):
            special = [mark for start, mark in marks.items() if meaning.startswith(start)]
            assert color not in symbols, colors
            symbols[color] = special[0] if special else next(bands)

        grid = [[""] * columns for _ in range(rows)]
        for path in squares:
            for start, row, end in re.findall(r"M(\d+) (\d+)H(\d+)v1H\1z", path.get("d")):
                for column in range(int(start), int(end)):
                    grid[int(row)][column] += symbols[path.get("fill")]
        maps.append(grid)
    return maps


def check_dots(printed, samples, xs, ys, size, estimated):
    """Each location on the map has a dot, and they shrink only as far as they have to."""
    cell_pixels, places = 520 / max(len(xs), len(ys)), {}
    for index, ((x, y), reading) in enumerate(samples):
        left, top = (x - xs[0]) / size + 0.5, (ys[0] - y) / size + 0.5
        if 0 <= left <= len(xs) and 0 <= top <= len(ys):
            places.setdefault((x, y), (f"S{index}", reading, left * cell_pixels, top * cell_pixels))

    room, full_size = estimated * cell_pixels**2 / 20, len(places) * math.pi * 3.5**2
    shrinks = full_size > room > 0
    for panel in ElementTree.fromstring(printed).findall("{*}g"):
        assert [key.get("r") for key in panel.findall("{*}g/{*}g/{*}circle")] == ["3"]
        dots = panel.findall("{*}g/{*}circle")
        assert len(dots) == len(places), (len(dots), places)
        for dot, (name, reading, left, top) in zip(dots, places.values()):
            shown_name, shown_reading = dot.findtext("{*}title").split(": ")
            assert (shown_name, float(shown_reading)) == (name, reading), dot.attrib
            assert abs(float(dot.get("cx")) - left) < 0.0501, (dot.attrib, left)
            assert abs(float(dot.get("cy")) - top) < 0.0501, (dot.attrib, top)
            if shrinks:
                radius, border = float(dot.get("r")), float(dot.get("stroke-width", 1))
                covered = len(dots) * math.pi * (radius + border / 2) ** 2
                assert 0.9999 * room < covered <= room, (covered, room)
                assert math.isclose(radius, 3 * border, rel_tol=1e-4), dot.attrib
            else:
                assert (dot.get("r"), dot.get("stroke-width")) == ("3", None), dot.attrib

    seen["dots that shrink"] += shrinks
    seen["dots that shrink, with some off the map"] += shrinks and len(places) < len(dict(samples))
    seen["dots that fit"] += 0 < full_size <= room
    seen["dots on no estimated cell"] += full_size > 0 == room


def check_maps(maps, expected, columns, rows):
    assert len(maps) == len(expected), maps
    for grid, allowed in zip(maps, expected):
        assert [len(row) for row in grid] == [columns] * rows, grid
        for index, (symbol, symbols) in enumerate(zip(sum(grid, []), allowed)):
            assert symbol in symbols, (index, symbols, grid)


def check_warnings(summary, samples, cells):
    """The warnings that are due follow the line on the target, in order, and no others do."""
    estimates = [amounts.estimate for _, amounts in cells.values() if amounts]
    readings = [reading for _, reading in samples]
    low, high = min(readings), max(readings)
    above = sum(4 * (estimate - high) > high - low > 0 for estimate in estimates)
    below = sum(4 * (low - estimate) > high - low > 0 for estimate in estimates)
    negative = sum(estimate < 0 for estimate in estimates)

    def warning(count, words):
        noun = "estimate is" if count == 1 else "estimates are"
        return [f"Warning: {count:,} {noun} {words} may help."] if count else []

    wild = f"far outside the readings, which run from {low:g} to {high:g}"
    expected = warning(above + below, f"{wild}. A larger --nugget or another --shape")
    expected += warning(negative, "below zero, which overstates the shortfall. A larger --nugget")
    target, *warnings = summary[4:]
    assert target.startswith("Short of the target" if estimates else "Warning: no cell"), summary
    assert warnings == expected, (warnings, expected)

    seen["wild, only above"] += above > 0 == below
    seen["wild, only below"] += below > 0 == above
    seen["wild and below zero"] += below > 0 and negative > 0
    tame = low < high and above + below == 0
    seen["outside, but not wild"] += tame and any(not low <= e <= high for e in estimates)
    seen["equal readings"] += low == high and len(estimates) > 1


def check_summary(printed, samples, options, plan):
    summary = printed.splitlines()
    assert summary[:4] == [
        f"Sampled locations: {len(dict(samples))}",
        f"Cells: {len(plan.xs)} by {len(plan.ys)}, each {options['cell']} wide",
        f"Estimated: {plan.count('estimated')}",
        f"Unsupported: {plan.count('unsupported:outside_sampled_area')} outside the sampled area, "
        f"{plan.count('unsupported:too_few_neighbors')} with too few samples nearby",
    ], printed

    # With a dose, the last line is the product, which check_order judges.
    check_warnings(summary[:-1] if "dose" in options else summary, samples, plan.cells)


def check_drawings(text, svg, samples, options, plan):
    columns, rows = len(plan.xs), len(plan.ys)
    for maps in text_maps(text), svg_maps(svg, columns, rows):
        check_maps(maps, expected_maps(plan.cells), columns, rows)
    check_dots(svg, samples, plan.xs, plan.ys, millionths(options["cell"]), plan.count("estimated"))


def check_refusal(result, refusal):
    assert result.returncode == refusal.exit_code and result.stdout == "", result
    assert refusal.kind in result.stderr and refusal.detail in result.stderr, (refusal, result)
    if refusal.samples:
        named = re.findall(r"(S\d+) \(line (\d+)\)", result.stderr)
        assert sorted(named) == sorted(refusal.samples), result.stderr
    seen[refusal.kind] += 1


def compare(samples, given):
    options, result = with_defaults(given), run(samples, given)
    try:
        plan = expected_plan(samples, options)
    except Refusal as refusal:
        check_refusal(result, refusal)
        return

    def in_format(form):
        other = run(samples, {**given, "format": form})
        assert other.stderr == result.stderr, (form, other.stderr)
        return other

    assert result.returncode == 0, result.stderr
    check_rows(result.stdout, options, plan)
    check_summary(result.stderr, samples, options, plan)
    check_drawings(in_format("text").stdout, in_format("svg").stdout, samples, options, plan)
    if "dose" in options:
        check_order(in_format("order"), options, plan)


def scattered(seed, rng):
    def place():
        x, y = round(rng.uniform(-80, 80), 4), round(rng.uniform(-50, 70), 4)
        return millionths(x), millionths(y)

    samples = [(place(), rng.uniform(0, 60)) for _ in range(rng.randint(3, 40))]
    shape = list(CURVES)[seed % 4]
    return samples, {
        "shape": shape,
        "sill": rng.uniform(20, 90),
        "nugget": rng.uniform(5, 20) if shape in ("gaussian", "linear") else rng.choice([0, 4]),
        "range": rng.randint(60, 150),
        "minor-range": rng.randint(25, 60),
        "azimuth": rng.uniform(-360, 360),
        "radius": rng.randint(40, 200),
        "min-neighbors": rng.randint(1, 5),
        "max-neighbors": rng.randint(5, 20),
        "target": 30,
        "cell": 12.5,
    }


def lattice(seed, rng):
    """Samples in rows, with gaps, in any order. It may be one row, one column or one sample."""
    west, south = rng.choice([(0, 0), (-20, -30), (512300, 4251000), (-999999990, 999999900)])
    columns, rows = rng.choice([1, 3, 4, 6]), rng.choice([1, 2, 5, 6])
    places = [(west + 10 * x, south + 10 * y) for x in range(columns) for y in range(rows)]
    places = rng.sample(places, math.ceil(len(places) * rng.choice([0.5, 0.8, 1])))
    samples = [((x * UNIT, y * UNIT), rng.uniform(0, 60)) for x, y in places]

    shape, reach = list(CURVES)[seed % 4], rng.choice([10, 20, 25, 50])
    fewest = rng.randint(1, 3)
    left, bottom = west + rng.randint(-4, 8) * 2.5, south + rng.randint(-4, 8) * 2.5
    right, top = left + rng.randint(0, 20) * 2.5, bottom + rng.randint(0, 20) * 2.5
    optional = {
        "minor-range": rng.choice([reach, reach // 2, reach // 2]),
        "azimuth": rng.choice([45 * rng.randint(-8, 8)] * 2 + [rng.uniform(-360, 360)]),
        "radius": rng.choice([10, 15, 25, 100]),
        "min-neighbors": fewest,
        "max-neighbors": rng.randint(3, 7),
        "bounds": f"{left},{bottom},{right},{top}",
    }
    options = {"shape": shape, "sill": 50, "range": reach, "target": 30}
    options["cell"] = rng.choice([4, 5, 5, 7.5, 10])
    if shape in ("gaussian", "linear") or rng.random() < 0.5:
        options["nugget"] = rng.uniform(10, 20)
    options.update((name, value) for name, value in optional.items() if rng.random() < 0.6)
    return samples, options


def repeated(seed, rng):
    """Some locations are sampled again. A reading that differs may do so only in its last bit."""
    samples, options = lattice(seed, rng)
    for at, reading in rng.choices(samples, k=rng.randint(1, 5)):
        if seed % 3 == 0:
            reading = rng.choice([reading, reading + 1, math.nextafter(reading, 99)])
        samples.insert(rng.randint(0, len(samples)), (at, reading))
    return samples, options


def linear_in_a_plane(seed, rng):
    """The linear shape fails on lattices about 0.7 ranges apart, or only once a gap is filled."""
    side, spacing = rng.choice([5, 6, 6, 7]), rng.randint(69, 74)
    places = [(x * spacing * UNIT, y * spacing * UNIT) for x in range(side) for y in range(side)]
    middle = side // 2 * spacing * UNIT
    if seed % 3:
        places.remove((middle, middle))
    rng.shuffle(places)
    options = {"shape": "linear", "sill": 10.0 ** rng.randint(-6, 6), "range": 100, "target": 30}
    options.update({"cell": spacing, "radius": 999, "max-neighbors": 99})
    if seed % 5 == 0:
        options["bounds"] = "0,0,0,0"
    return [(at, rng.uniform(0, 60)) for at in places], options


def nearly_singular(seed, rng):
    """Two samples are so close that the model is near the margin, on either side of it.

    Rounding would show in its estimates, so the one cell is on a sample.
    """
    x, y = rng.randint(0, 2500), rng.randint(1000, 2500)
    places = [(0, 0), (x, y), (90 * UNIT, 0), (0, 70 * UNIT), (-60 * UNIT, -80 * UNIT)]
    rng.shuffle(places)
    options = {"shape": "gaussian", "sill": 10.0 ** rng.randint(-6, 6), "range": 100, "target": 30}
    options.update({"cell": 10, "bounds": "90,0,90,0"})
    return [(at, rng.uniform(0, 60)) for at in places], options


def overshooting(seed, rng):
    """Two close samples differ, and a smooth shape carries their slope on beyond the readings."""
    places = [(0, 0), (rng.randint(1, 4), rng.randint(0, 3)), (20, 0), (0, 20), (20, 20)]
    base, spread = rng.choice([1, 100]), 20 if seed % 10 else 0
    samples = [((x * UNIT, y * UNIT), base + rng.uniform(0, spread)) for x, y in places]
    options = {"shape": "gaussian", "sill": 500, "range": 60, "target": 30, "cell": 5}
    options["nugget"] = rng.choice([0, 0.1, 1])
    if rng.random() < 0.5:
        options["bounds"] = "5,0,30,10"
    return samples, options


def two_parcels(seed, rng):
    """The farther apart they are, the smaller they're drawn. A third may be off the map."""
    gap = rng.choice([40, 150, 250, 900])
    places = [(x + start, y) for start in (0, gap) for x in (0, 11, 20) for y in (0, 20)]
    options = {"shape": "spherical", "sill": 50, "range": 30, "target": 30, "cell": 10}
    options["radius"] = rng.choice([5, 15, 30, 30])
    if seed % 3 == 0:
        places.append((-500, 0))
        options["bounds"] = f"0,0,{gap + 20},20"
    return [((x * UNIT, y * UNIT), rng.uniform(0, 60)) for x, y in places], options


def in_blocks(seed, rng):
    """Outlines may overlap, be concave or be faulty, and many of their sides run through centers."""
    samples, options = [scattered, lattice, overshooting][seed % 3](seed, rng)
    options.pop("bounds", None)
    options["blocks"], step = {}, millionths(options["cell"]) // rng.choice([1, 2])
    for name in rng.sample(["West", 'Syrah, "old"', "<3 & 4>"], rng.randint(1, 3)):
        x, y = (position // step for position in rng.choice(samples)[0])
        offsets = [(rng.randint(-4, 4), rng.randint(-4, 4)) for _ in range(rng.randint(3, 9))]
        if rng.random() < 0.85:
            offsets.sort(key=lambda offset: math.atan2(*offset), reverse=rng.random() < 0.5)
        offsets += offsets[: rng.randint(0, 1)]
        options["blocks"][name] = [((x + u) * step, (y + v) * step) for u, v in offsets]

    if rng.random() < 0.8:
        options.update({"dose": rng.uniform(1, 9), "max-rate": rng.randint(10, 120)})
        if rng.random() < 0.7:
            options["rate-step"] = rng.randint(1, 25)
    return samples, options


def with_a_minimum(seed, rng):
    """The minimum is often so near the maximum that no multiple of the step is between them."""
    samples, options = in_blocks(seed, rng)
    if "dose" in options:
        most = options["max-rate"]
        options["min-rate"] = rng.choice([rng.randint(1, most), most + rng.randint(-5, 1)])
    return samples, options


def whole_needs(seed, rng):
    """With a pure nugget, a cell gets the mean of its neighbors, and the dose makes its need whole."""
    samples, options = in_blocks(3 * seed, rng)
    count = rng.choice([3, 7, 9])
    options.update({"nugget": options["sill"], "min-neighbors": count, "max-neighbors": count})
    options.update({"target": 150, "dose": count * rng.randint(1, 4), "max-rate": 24})
    options["rate-step"] = rng.randint(1, 4)
    return [(at, rng.randint(146, 149)) for at, _ in samples], options


def check(draw, seeds, at_least):
    seen.clear()
    for seed in range(seeds):
        samples, options = draw(seed, random.Random(seed))
        try:
            compare(samples, options)
        except AssertionError as error:
            raise AssertionError(draw.__name__, seed, options) from error
    assert all(seen[kind] > least for kind, least in at_least.items()), (draw.__name__, seen)


STATUSES = ["estimated", "unsupported:outside_sampled_area", "unsupported:too_few_neighbors"]
TIES = ["a cell on a sample", "a sample on the search's edge", "a tie for last place"]
check(scattered, 60, dict.fromkeys(STATUSES, 300))
check(lattice, 240, dict.fromkeys(STATUSES + TIES, 300))
check(repeated, 90, dict.fromkeys(["samples that agree", "samples at one location disagree"], 15))

VERDICTS = ["a map", "an eigenvalue that's clearly negative", "it gives a negative variance"]
check(linear_in_a_plane, 30, dict.fromkeys(VERDICTS, 3))

MARGINS = ["an eigenvalue just under the margin", "an eigenvalue just over the margin"]
check(nearly_singular, 60, dict.fromkeys(MARGINS, 10))

WILD = ["wild, only above", "wild, only below", "wild and below zero"]
check(overshooting, 120, dict.fromkeys(WILD + ["outside, but not wild", "equal readings"], 5))

DOTS = ["dots that fit", "dots that shrink", "dots that shrink, with some off the map"]
check(two_parcels, 60, dict.fromkeys(DOTS + ["dots on no estimated cell"], 5))

BLOCKS = ["outside_blocks", "the outline of", "gets no cell", "a block that's partly capped"]
check(in_blocks, 300, dict.fromkeys(STATUSES + BLOCKS, 10))

TOO_HIGH = "--min-rate can't be above --max-rate"
MINIMUMS = ["a step up to the minimum", "raised over the maximum", TOO_HIGH]
check(with_a_minimum, 300, dict.fromkeys(MINIMUMS + ["a block that's partly capped"], 10))

check(whole_needs, 100, {"a need that's a multiple": 500, "a block that's partly capped": 3})
