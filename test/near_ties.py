#!/usr/bin/env python3
"""Checks that the built program uses the nearer of two samples that are almost equally near.

It draws any azimuth, and distances and proportions up to the largest allowed, at which a float
can't tell the two apart. So the distances here are worked out to 80 digits.
"""
import os
import random
import subprocess
from decimal import Decimal, getcontext

getcontext().prec = 80
MILLIONTH = Decimal("0.000001")


def direction(azimuth):
    """Returns (east, north), by halving the quarter turn that holds it. That needs no pi."""
    compass = [(0, 1), (1, 0), (0, -1), (-1, 0), (0, 1)]
    quarter, rest = divmod(azimuth + 360, 90)
    low, high = (tuple(map(Decimal, compass[int(quarter) % 4 + i])) for i in (0, 1))
    for _ in range(250):
        east, north = low[0] + high[0], low[1] + high[1]
        length = (east * east + north * north).sqrt()
        middle = (east / length, north / length)
        low, high, rest = (low, middle, 2 * rest) if rest < 45 else (middle, high, 2 * rest - 90)
    return low


def check(seed):
    rng = random.Random(seed)
    azimuth = round(Decimal(rng.uniform(-360, 360)), rng.choice([0, 1, 6, 12]))
    east, north = direction(azimuth)
    stretch = rng.choice([2, 5, 100, 10**4, 10**8])
    distance = Decimal(rng.uniform(0.1, 0.9)) * rng.choice([100, 10**6, 10**9, 10**9])
    stretch = min(stretch, 10 ** (distance.adjusted() + 3))

    def place(share):
        """A sample that's `distance` away, but for the rounding of its position."""
        along, across = distance * share, distance * (1 - share * share).sqrt() / stretch
        x, y = along * east + across * north, along * north - across * east
        return x.quantize(MILLIONTH), y.quantize(MILLIONTH)

    def separation(at):
        x, y = at
        return ((x * east + y * north) ** 2 + ((x * north - y * east) * stretch) ** 2).sqrt()

    # Of many such samples, these are the two whose distances are closest. Each has an opposite, so
    # that the cell is in the sampled area.
    places = sorted({place(Decimal(rng.uniform(-1, 1))) for _ in range(100)}, key=separation)
    pair = min(zip(places, places[1:]), key=lambda two: separation(two[1]) - separation(two[0]))
    with open("survey.csv", "w") as file:
        file.write("name,x,y,value\n")
        for (x, y), reading in zip(pair, (1, 2)):
            file.write(f"A,{x},{y},{reading}\nB,{-x},{-y},{reading}\n")

    options = f"""--shape spherical --sill 1 --nugget 1 --target 0 --cell 1 --bounds 0,0,0,0
        --min-neighbors 1 --max-neighbors 1 --azimuth={azimuth:f}
        --range {10**9} --minor-range {10**9 // stretch}"""
    command = [os.environ["PROGRAM"], "survey.csv"] + options.split()
    run = subprocess.run(command, capture_output=True, text=True)
    gap = separation(pair[1]) - separation(pair[0])
    assert run.stdout.endswith("\n0,0,estimated,1,2,0\n"), (seed, f"nearer by {gap:.2g}", run)


for seed in range(300):
    check(seed)
