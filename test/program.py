"""Runs the built program for the other scripts. This has no #! line, since it isn't a test."""
import contextlib
import os
import subprocess

PROGRAM = os.environ["PROGRAM"]

# How many seconds a quick command gets before a script takes it to have hung.
HUNG = 20


@contextlib.contextmanager
def started(store, command, **options):
    """Starts a command with Popen's options, and sees that it has ended when the block does."""
    with subprocess.Popen([PROGRAM, store, *command.split()], **options) as child:
        try:
            yield child
        finally:
            child.kill()


def finish(child, text="", timeout=None):
    """Waits for a command that has to succeed, and returns what it printed to its pipe."""
    output, _ = child.communicate(text.encode(), timeout)
    assert child.returncode == 0, f"{child.args} exited with {child.returncode}"
    return output.decode()


def fossil(store, command, text="", timeout=None):
    """Runs a command that has to succeed, with `text` as its input, and returns what it printed."""
    with started(store, command, stdin=subprocess.PIPE, stdout=subprocess.PIPE) as child:
        return finish(child, text, timeout)
