#!/usr/bin/env python3
"""Checks that the built program doesn't hang in a pipeline with itself."""
import contextlib
import os
import subprocess

PROGRAM = os.environ["PROGRAM"]
HUNG = 20  # seconds


def fossil(command):
    return subprocess.run(
        [PROGRAM, "s", *command.split()], check=True, stdout=subprocess.PIPE, timeout=HUNG
    ).stdout


@contextlib.contextmanager
def started(command, **streams):
    with subprocess.Popen([PROGRAM, "s", *command.split()], **streams) as child:
        try:
            yield child
        finally:
            child.kill()


fossil("create 512 512 512")
fossil("add skull jaw")
fossil("paint 1 box 0-511 0-511 0-511")

# A loop over `blocks` can paint, and gets the list from before its first paint.
before = fossil("blocks 1")
with started("blocks 1", stdout=subprocess.PIPE) as blocks:
    first = blocks.stdout.readline()
    fossil("paint 2 box 0-31 0-31 0-31")
    fossil("paint 2 box 480-511 480-511 480-511")
    assert first + blocks.stdout.read() == before and blocks.wait() == 0
