#!/usr/bin/env python3
"""Checks that runs of one size take about as long, however far apart their samples are.

It takes over a minute, so run it by hand: stet build && PROGRAM=tmp/main slow/even_times.py
"""
import os
import random
import subprocess


def two_parcels(gap):
    return [(start + i % 50 * 10, i // 50 * 10) for start in (0, gap) for i in range(2500)]


def shuffled_parcel(count, columns):
    rng = random.Random(1)
    near = lambda steps: round(25 * steps + rng.uniform(-5, 5), 2)
    return rng.sample([(near(i % columns), near(i // columns)) for i in range(count)], count)


def seconds(places, options):
    """This is the processor's time, which other work on the machine hardly changes."""
    rows = "".join(f"S{i},{x},{y},{100 + i * 37 % 100}\n" for i, (x, y) in enumerate(places))
    command = f"/dev/stdin --target 150 --sill 500 --nugget 20 {options}".split()
    before = os.times().children_user
    subprocess.run(
        [os.environ["PROGRAM"], *command],
        input=f"name,x,y,value\n{rows}".encode(),
        capture_output=True,
        check=True,
    )
    return os.times().children_user - before


MODEL = "--cell 10 --shape exponential"
MANY_NEIGHBORS = "--cell 0.5 --shape gaussian --radius 900 --max-neighbors 64"
PAIRS = {
    "two parcels, 30 and 24 km apart": [
        (two_parcels(gap), f"{MODEL} --range 100") for gap in (30000, 24000)
    ],
    "one parcel, with ranges of 100 and 10": [
        (shuffled_parcel(5000, 71), f"{MODEL} --radius 60 --range {reach}") for reach in (100, 10)
    ],
    "64 neighbors a cell, with ranges of 100 and 8": [
        (shuffled_parcel(64, 8), f"{MANY_NEIGHBORS} --range {reach}") for reach in (100, 8)
    ],
}

uneven = []
for name, runs in PAIRS.items():
    first, second = (seconds(*run) for run in runs)
    print(f"{name}: {first:.1f} s and {second:.1f} s", flush=True)
    if second > 1.5 * first:
        uneven.append(name)
assert not uneven, uneven
