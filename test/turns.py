#!/usr/bin/env python3
"""Checks the order in which the built program's commands get the store, with real locks."""
import os
import subprocess
import time

PROGRAM = os.environ["PROGRAM"]
children = []


def start(command):
    children.append(subprocess.Popen([PROGRAM, "s", *command.split()], stdout=subprocess.PIPE))
    return children[-1]


def finish(child, timeout=20):
    output, _ = child.communicate(timeout=timeout)
    assert child.returncode == 0
    return output


def start_waiting(command):
    child = start(command)
    time.sleep(2)
    assert child.poll() is None, command
    return child


try:
    finish(start("create 200 200 200"))
    stalled = start_waiting("export - --encoding raw")

    # An edit that was killed as it waited holds up no read.
    killed = start_waiting("add claw")
    killed.kill()
    finish(start("volumes"))

    # A read passes a waiting edit after 30 s.
    add = start_waiting("add jaw")
    began = time.monotonic()
    assert b"jaw" not in finish(start("volumes"), timeout=45)
    assert time.monotonic() - began >= 30

    # Otherwise the edit goes first.
    volumes = start_waiting("volumes")
    assert os.listdir("s") == ["labels"]
    finish(stalled)
    assert finish(add) == b"1\n" and b"jaw" in finish(volumes)
finally:
    for child in children:
        child.kill()
