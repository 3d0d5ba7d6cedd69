#!/usr/bin/env python3
"""Sends large NRRD files both ways through the built program, with Python's gzip at the far end."""
import array
import gzip
import os
import resource
import subprocess
import time

from program import fossil, started

DEPTH = int(os.environ.get("DEPTH", 80))  # slow/nrrd.sh asks for all 400 layers.


def write(path, kind, sizes, pieces):
    with open(path, "wb") as file:
        file.write(f"NRRD0004\ntype: {kind}\ndimension: 3\nsizes: {sizes}\n".encode())
        file.write(b"endian: little\nencoding: gzip\n\n")
        with gzip.open(file, "wb", compresslevel=1) as data:
            data.writelines(pieces)


def expect_file(path, kind, sizes, pieces):
    with open(path, "rb") as file:
        header = b"".join(iter(file.readline, b"\n")).decode()
        assert header.startswith(f"NRRD0004\ntype: {kind}\ndimension: 3\nsizes: {sizes}\n")
        with gzip.open(file) as data:
            assert all(data.read(len(piece)) == piece for piece in pieces)
            assert data.read() == b""


def round_trip(store, kind, sizes, make_pieces):
    """Every value from 1 up has to occur, so that each gets its own number as its label."""
    write(f"{store}.nrrd", kind, sizes, make_pieces())
    fossil(store, f"create {sizes}")
    fossil(store, f"import {store}.nrrd")
    fossil(store, "check")
    fossil(store, "export out.nrrd")
    expect_file("out.nrrd", kind, sizes, make_pieces())


def cells():
    """Yields a grid of 2000 x 1500 x DEPTH, in cells of 70 x 100 x 40 that have 300 labels."""
    for level in range(DEPTH // 40):
        rows = [
            array.array("H", [(x // 70 + 29 * band + 7 * level) % 301 for x in range(2000)])
            for band in range(15)
        ]
        for row in rows * 40:
            yield row.tobytes() * 100


round_trip("crowded", "uint32", "50 50 40", lambda: [array.array("I", range(100_000)).tobytes()])

# A label above 65535 can be given a lower number.
fossil("crowded", "merge 65535 0")
fossil("crowded", "renumber 99999 65535")
volumes = fossil("crowded", "volumes")
assert "\n65535\t1\tvalue 99999\n" in volumes and "\n99999\t" not in volumes
fossil("crowded", "check")

round_trip("large", "uint16", f"2000 1500 {DEPTH}", cells)

# The large grid's data is 6 MB for each layer.
peak_kb = resource.getrusage(resource.RUSAGE_CHILDREN).ru_maxrss
assert peak_kb < 200_000, peak_kb

# A file that's written to while it's being read isn't imported.
write("busy.nrrd", "uint8", "1000 1000 100", [b"\1" * 1_000_000] * 100)
fossil("busy", "create 1000 1000 100")
with started("busy", "import busy.nrrd", stderr=subprocess.DEVNULL) as child:
    while child.poll() is None:
        os.utime("busy.nrrd")
        time.sleep(0.001)
assert child.returncode == 3 and fossil("busy", "volumes") == "0\t100000000\trock\n"
