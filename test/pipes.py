#!/usr/bin/env python3
"""Checks that the built program doesn't hang in a pipeline with itself."""
import contextlib
import fcntl
import os
import subprocess
import time

from program import HUNG, fossil, started

# Stet's runtime grows a pipe to fit a large write, and Linux allows this much.
PIPE_SIZE = 1 << 20


def full_pipe():
    reader, writer = os.pipe()
    fcntl.fcntl(writer, fcntl.F_SETPIPE_SZ, PIPE_SIZE)
    os.set_blocking(writer, False)
    with contextlib.suppress(BlockingIOError):
        while True:
            os.write(writer, bytes(4096))
    os.set_blocking(writer, True)
    return open(reader, "rb"), open(writer, "wb")


fossil("s", "create 512 512 512 --block 16", timeout=HUNG)
fossil("s", "add skull jaw", timeout=HUNG)
fossil("s", "paint 1 box 0-511 0-511 0-511", timeout=HUNG)

# Only a slice or an export may keep an edit waiting while nobody reads its output or its errors.
fossil("s", "export corner.nrrd --box 0,0,0", timeout=HUNG)
for command, exit_code in [
    ("check", 0),
    ("blocks", 0),
    ("blocks 1", 0),
    ("blocks 99", 1),
    ("volumes", 0),
    ("add claw", 0),
    ("merge 1 1", 1),
    ("fold", 0),
    ("cut 1 tip --through 511,511,510 --toward 1,1,1", 0),
    ("import corner.nrrd", 0),
]:
    reader, writer = full_pipe()
    with started("s", command, stdout=writer, stderr=writer) as child:
        writer.close()
        time.sleep(0.5)
        fossil("s", "paint 2 box 9 9 9", timeout=HUNG)
        assert child.poll() is None, command
        assert reader.read().endswith(b"\n") and child.wait() == exit_code, command

# A loop over `blocks` can paint, and gets the list from before its first paint.
before = fossil("s", "blocks 1", timeout=HUNG)
assert len(before) > 1.2 * PIPE_SIZE
with started("s", "blocks 1", stdout=subprocess.PIPE) as blocks:
    first = blocks.stdout.readline()
    fossil("s", "paint 2 box 0-31 0-31 0-31", timeout=HUNG)
    fossil("s", "paint 2 box 480-511 480-511 480-511", timeout=HUNG)
    assert (first + blocks.stdout.read()).decode() == before and blocks.wait() == 0

# An import refuses a pipe, though the export at its far end holds the store.
with started("s", "export - --encoding raw", stdout=subprocess.PIPE) as export:
    export.stdout.peek()
    with started("s", "import /dev/stdin", stdin=export.stdout, stderr=subprocess.DEVNULL) as child:
        assert child.wait(HUNG) == 3

    # It doesn't wait to refuse anything else that isn't a regular file.
    os.mkfifo("named")
    os.symlink("named", "link")
    pipe = export.stdout.fileno()
    for file in ["named", "link", f"/dev/fd/{pipe}", "/dev/null", "."]:
        with started("s", f"import {file}", pass_fds=[pipe], stderr=subprocess.DEVNULL) as child:
            assert child.wait(HUNG) == 3, file

# Nor does it leave a writer waiting for a named pipe to be opened.
with subprocess.Popen(["timeout", f"{HUNG}", "sh", "-c", ": > named"]) as writer:
    while writer.poll() is None:
        with started("s", "import named", stderr=subprocess.DEVNULL) as child:
            assert child.wait(HUNG) == 3
    assert writer.returncode == 0
