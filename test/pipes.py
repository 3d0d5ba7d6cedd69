#!/usr/bin/env python3
"""Checks that the built program doesn't hang in a pipeline with itself."""
import contextlib
import fcntl
import os
import subprocess
import time

PROGRAM = os.environ["PROGRAM"]
HUNG = 20  # seconds

# Stet's runtime grows a pipe to fit a large write, and Linux allows this much.
PIPE_SIZE = 1 << 20


def fossil(command):
    return subprocess.run(
        [PROGRAM, "s", *command.split()], check=True, stdout=subprocess.PIPE, timeout=HUNG
    ).stdout


@contextlib.contextmanager
def started(command, **streams):
    with subprocess.Popen([PROGRAM, "s", *command.split()], **streams) as child:
        try:
            yield child
        finally:
            child.kill()


def full_pipe():
    reader, writer = os.pipe()
    fcntl.fcntl(writer, fcntl.F_SETPIPE_SZ, PIPE_SIZE)
    os.set_blocking(writer, False)
    with contextlib.suppress(BlockingIOError):
        while True:
            os.write(writer, bytes(4096))
    os.set_blocking(writer, True)
    return open(reader, "rb"), open(writer, "wb")


fossil("create 512 512 512 --block 16")
fossil("add skull jaw")
fossil("paint 1 box 0-511 0-511 0-511")

# Only a slice or an export may keep an edit waiting while nobody reads its output or its errors.
fossil("export corner.nrrd --box 0,0,0")
for command, exit_code in [
    ("check", 0),
    ("blocks", 0),
    ("blocks 1", 0),
    ("blocks 99", 1),
    ("volumes", 0),
    ("add claw", 0),
    ("merge 1 1", 1),
    ("fold", 0),
    ("cut 1 tip --through 511,511,510 --toward 1,1,1", 0),
    ("import corner.nrrd", 0),
]:
    reader, writer = full_pipe()
    with started(command, stdout=writer, stderr=writer) as child:
        writer.close()
        time.sleep(0.5)
        fossil("paint 2 box 9 9 9")
        assert child.poll() is None, command
        assert reader.read().endswith(b"\n") and child.wait() == exit_code, command

# A loop over `blocks` can paint, and gets the list from before its first paint.
before = fossil("blocks 1")
assert len(before) > 1.2 * PIPE_SIZE
with started("blocks 1", stdout=subprocess.PIPE) as blocks:
    first = blocks.stdout.readline()
    fossil("paint 2 box 0-31 0-31 0-31")
    fossil("paint 2 box 480-511 480-511 480-511")
    assert first + blocks.stdout.read() == before and blocks.wait() == 0

# An import refuses a pipe, though the export at its far end holds the store.
with started("export - --encoding raw", stdout=subprocess.PIPE) as export:
    export.stdout.peek()
    with started("import /dev/stdin", stdin=export.stdout, stderr=subprocess.DEVNULL) as child:
        assert child.wait(HUNG) == 3

    # It doesn't wait to refuse anything else that isn't a regular file.
    os.mkfifo("named")
    os.symlink("named", "link")
    pipe = export.stdout.fileno()
    for file in ["named", "link", f"/dev/fd/{pipe}", "/dev/null", "."]:
        with started(f"import {file}", pass_fds=[pipe], stderr=subprocess.DEVNULL) as child:
            assert child.wait(HUNG) == 3, file

# Nor does it leave a writer waiting for a named pipe to be opened.
with subprocess.Popen(["timeout", f"{HUNG}", "sh", "-c", ": > named"]) as writer:
    while writer.poll() is None:
        with started("import named", stderr=subprocess.DEVNULL) as child:
            assert child.wait(HUNG) == 3
    assert writer.returncode == 0
