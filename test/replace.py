#!/usr/bin/env python3
"""Puts another store in STORE's place while the built program is applying an edit."""
import os
import pathlib
import shutil
import subprocess

PROGRAM = os.environ["PROGRAM"]


def fossil(store, command):
    return subprocess.run(
        [PROGRAM, store, *command.split()], text=True, check=True, stdout=subprocess.PIPE
    ).stdout


def contents(store):
    return {path.name: path.read_bytes() for path in pathlib.Path(store).iterdir()}


def run_until(store, command, is_far_enough):
    child = subprocess.Popen([PROGRAM, store, *command.split()])
    while child.poll() is None and not is_far_enough():
        pass
    return child


fossil("a", "create 1024 1024 1024")
fossil("a", "add skull")
fossil("b", "create 8 8 8")
fossil("b", "add wing")
fossil("b", "paint 1 ball 4 4 4 2")

# A link is pointed at another store.
before = contents("b")
os.symlink("a", "current")
os.symlink("b", "next")
paint = run_until("current", "paint 1 ball 500 500 500 480", lambda: os.path.exists("a/blocks"))
os.rename("next", "current")
assert paint.wait() == 0
assert contents("b") == before, "the paint changed the other store"
assert fossil("a", "volumes").endswith("\n1\t463238613\tskull\n")
fossil("a", "check")

# A backup is moved into the store's place.
shutil.copytree("a", "backup")
before = contents("backup")
painted = os.stat("a/blocks").st_mtime_ns
renumber = run_until("a", "renumber 1 10", lambda: os.stat("a/blocks").st_mtime_ns != painted)
os.rename("a", "a.old")
os.rename("backup", "a")
assert renumber.wait() == 0
assert contents("a") == before, "the renumber changed the backup"
assert fossil("a.old", "volumes").endswith("\n10\t463238613\tskull\n")
fossil("a.old", "check")
