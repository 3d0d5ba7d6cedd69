#!/usr/bin/env python3
"""Kills the built program at random times during real edits, and counts the cubes afterward."""
import collections
import os
import random
import shutil
import subprocess
import time

from program import fossil, started

SIDE = 96


def state(store):
    """Returns all that the store shows, once its volumes are known to match its slices."""
    slices = "".join(fossil(store, f"slice z {z}") for z in range(4))
    volumes = fossil(store, "volumes")
    rows = [line.split("\t") for line in volumes.splitlines()]
    listed = {number: int(volume) for number, volume, _ in rows if volume not in ("-", "0")}
    assert listed == collections.Counter(slices.replace(".", "0").split())
    return slices, volumes, fossil(store, "check")


rng = random.Random(1)
fossil("start", f"create {SIDE} {SIDE} 4 --block 2")
fossil("start", "add a b c d e")
strokes = [
    f"{rng.randint(1, 5)} ball {rng.randrange(SIDE)} {rng.randrange(SIDE)} {rng.randrange(4)} 3\n"
    for _ in range(2000)
]
fossil("start", "strokes", "".join(strokes))
fossil("start", "merge 2 1")
before = state("start")

# Only `strokes` reads these.
more_strokes = "".join(f"{3 + y % 3} box 0-{y} {y} 0-3\n" for y in range(SIDE))
with open("strokes.txt", "w") as text:
    text.write(more_strokes)

with open("noise.nrrd", "wb") as file:
    file.write(b"NRRD0004\ntype: uchar\ndimension: 3\nsizes: 90 90 3\nencoding: raw\n\n")
    file.write(bytes(rng.choices(range(4), k=90 * 90 * 3)))

edits = [
    "cut 1 f --through 9,9,0 --toward 2,1,1",
    "cut 0 slab --through 48,48,0 --toward 1,-2,3",
    "fold",
    "paint 3 ball 48 48 0 45",
    "strokes",
    "merge 1 4",
    "renumber 1 300",
    "renumber 3 2",
    "import noise.nrrd --at 3,2,1",
]

for edit in edits:
    shutil.copytree("start", "scan")
    began = time.monotonic()
    fossil("scan", edit, more_strokes)
    duration = time.monotonic() - began
    after = state("scan")
    assert after != before, edit
    shutil.rmtree("scan")

    for _ in range(20):
        shutil.copytree("start", "scan")
        with open("strokes.txt") as text:
            with started("scan", edit, stdin=text, stdout=subprocess.DEVNULL) as child:
                time.sleep(rng.uniform(0, duration))
                child.kill()
                was_acknowledged = child.wait() == 0
        found = state("scan")
        assert found == after or (found == before and not was_acknowledged), edit

        # The next edit applies any journal, and clears away any draft of one.
        fossil("scan", "fold --limit 0")
        assert state("scan") == found, edit
        assert sorted(os.listdir("scan")) == ["blocks", "index", "labels"], os.listdir("scan")
        shutil.rmtree("scan")
