#!/usr/bin/env python3
"""Puts another store in STORE's place while the built program is applying an edit."""
import os
import pathlib
import shutil

from program import fossil, started


def contents(store):
    return {path.name: path.read_bytes() for path in pathlib.Path(store).iterdir()}


def wait_until(child, is_far_enough):
    while child.poll() is None and not is_far_enough():
        pass


fossil("a", "create 1024 1024 1024")
fossil("a", "add skull")
fossil("b", "create 8 8 8")
fossil("b", "add wing")
fossil("b", "paint 1 ball 4 4 4 2")

# A link is pointed at another store.
before = contents("b")
os.symlink("a", "current")
os.symlink("b", "next")
with started("current", "paint 1 ball 500 500 500 480") as paint:
    wait_until(paint, lambda: os.path.exists("a/blocks"))
    os.rename("next", "current")
    assert paint.wait() == 0
assert contents("b") == before, "the paint changed the other store"
assert fossil("a", "volumes").endswith("\n1\t463238613\tskull\n")
fossil("a", "check")

# A backup is moved into the store's place.
shutil.copytree("a", "backup")
before = contents("backup")
painted = os.stat("a/blocks").st_mtime_ns
with started("a", "renumber 1 10") as renumber:
    wait_until(renumber, lambda: os.stat("a/blocks").st_mtime_ns != painted)
    os.rename("a", "a.old")
    os.rename("backup", "a")
    assert renumber.wait() == 0
assert contents("a") == before, "the renumber changed the backup"
assert fossil("a.old", "volumes").endswith("\n10\t463238613\tskull\n")
fossil("a.old", "check")
