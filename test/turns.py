#!/usr/bin/env python3
"""Checks the order in which the built program's commands get the store, with real locks."""
import contextlib
import os
import subprocess
import time

from program import HUNG, finish, fossil, started


@contextlib.contextmanager
def waiting(command):
    """Starts a command, and checks that it's held up."""
    with started("s", command, stdout=subprocess.PIPE) as child:
        time.sleep(2)
        assert child.poll() is None, command
        yield child


fossil("s", "create 200 200 200", timeout=HUNG)
with waiting("export - --encoding raw") as stalled:
    # An edit that was killed as it waited holds up no read.
    with waiting("add claw") as killed:
        killed.kill()
        fossil("s", "volumes", timeout=HUNG)

    with waiting("add jaw") as add:
        # A read passes a waiting edit after 30 s.
        began = time.monotonic()
        assert "jaw" not in fossil("s", "volumes", timeout=45)
        assert time.monotonic() - began >= 30

        # Otherwise the edit goes first.
        with waiting("volumes") as volumes:
            assert os.listdir("s") == ["labels"]
            finish(stalled, timeout=HUNG)
            assert finish(add, timeout=HUNG) == "1\n" and "jaw" in finish(volumes, timeout=HUNG)
