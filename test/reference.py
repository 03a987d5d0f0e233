#!/usr/bin/env python3
"""Compares the built program's CSV with a plain textbook version, on random surveys.

It shares no method with the program: it solves the variogram form of the equations by Gaussian
elimination, and finds the sampled area from the widest gap between bearings.
"""
import csv
import math
import os
import random
import subprocess
from collections import Counter

CURVES = {
    "spherical": lambda h: 1.5 * h - 0.5 * h**3 if h < 1 else 1,
    "exponential": lambda h: 1 - math.exp(-3 * h),
    "gaussian": lambda h: 1 - math.exp(-3 * h * h),
    "linear": lambda h: min(h, 1),
}


def separation(options, a, b):
    """The distance from a to b, with the part across the azimuth stretched."""
    angle = math.atan2(b[0] - a[0], b[1] - a[1]) - math.radians(options["azimuth"])
    stretch = options["range"] / options["minor-range"]
    return math.dist(a, b) * math.hypot(math.cos(angle), stretch * math.sin(angle))


def variogram(options, a, b):
    if a == b:
        return 0
    rise = CURVES[options["shape"]](separation(options, a, b) / options["range"])
    return options["nugget"] + (options["sill"] - options["nugget"]) * rise


def is_surrounded(cell, places):
    bearings = sorted(math.atan2(y - cell[1], x - cell[0]) for x, y in places)
    following = bearings[1:] + [bearings[0] + math.tau]
    return all(b - a <= math.pi for a, b in zip(bearings, following))


def solve(matrix, right):
    rows = [row + [value] for row, value in zip(matrix, right)]
    for k in range(len(rows)):
        rows[k:] = sorted(rows[k:], key=lambda row: -abs(row[k]))
        pivot = [value / rows[k][k] for value in rows[k]]
        rows = [[a - row[k] * b for a, b in zip(row, pivot)] for row in rows]
        rows[k] = pivot
    return [row[-1] for row in rows]


def expected_cell(options, readings, cell):
    if not is_surrounded(cell, readings):
        return "unsupported:outside_sampled_area", None
    near = [at for at in readings if separation(options, cell, at) <= options["radius"]]
    if len(near) < options["min-neighbors"]:
        return "unsupported:too_few_neighbors", None

    near = sorted(near, key=lambda at: separation(options, cell, at))[: options["max-neighbors"]]
    matrix = [[variogram(options, a, b) for b in near] + [1] for a in near]
    matrix.append([1] * len(near) + [0])
    right = [variogram(options, a, cell) for a in near] + [1]
    solution = solve(matrix, right)
    estimate = sum(weight * readings[at] for weight, at in zip(solution, near))
    variance = sum(a * b for a, b in zip(solution, right))
    return "estimated", [estimate, variance, max(options["target"] - estimate, 0)]


def compare(seed, statuses):
    rng = random.Random(seed)
    readings = {
        (round(rng.uniform(-80, 80), 4), round(rng.uniform(-50, 70), 4)): rng.uniform(0, 60)
        for _ in range(rng.randint(3, 40))
    }
    shape = list(CURVES)[seed % 4]
    options = {
        "shape": shape,
        "sill": rng.uniform(20, 90),
        "nugget": rng.uniform(5, 20) if shape in ("gaussian", "linear") else rng.choice([0, 4]),
        "range": rng.randint(60, 150),
        "minor-range": rng.randint(25, 60),
        "azimuth": rng.uniform(-360, 360),
        "radius": rng.randint(40, 200),
        "min-neighbors": rng.randint(1, 5),
        "max-neighbors": rng.randint(5, 20),
        "target": 30,
        "cell": 12.5,
    }
    with open("survey.csv", "w") as file:
        file.write("name,x,y,value\n")
        for index, ((x, y), reading) in enumerate(readings.items()):
            file.write(f"S{index},{x},{y},{reading}\n")

    command = [os.environ["PROGRAM"], "survey.csv"] + [f"--{k}={v}" for k, v in options.items()]
    run = subprocess.run(command, capture_output=True, text=True)
    assert run.returncode == 0, (seed, run.stderr)
    for row in csv.DictReader(run.stdout.splitlines()):
        status, amounts = expected_cell(options, readings, (float(row["x"]), float(row["y"])))
        found = [row["estimate"], row["variance"], row["shortfall"]]
        assert row["status"] == status, (seed, row, status)
        if amounts is None:
            assert found == ["", "", ""], (seed, row)
        else:
            # The program prints six significant digits.
            for text, amount in zip(found, amounts):
                assert math.isclose(float(text), amount, rel_tol=6e-6), (seed, row, amounts)
        statuses[status] += 1


statuses = Counter()
for seed in range(60):
    compare(seed, statuses)
assert len(statuses) == 3 and min(statuses.values()) > 300, statuses
