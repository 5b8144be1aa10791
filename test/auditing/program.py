"""Runs the built program."""

import os
import subprocess
from functools import cache


def attempt(*args, source="", timeout=60):
    """Runs the program with this standard input, however it ends."""
    command = [os.environ["PROGRAM"], *args]
    return subprocess.run(command, input=source, capture_output=True, text=True, timeout=timeout)


def run(*args, source="", timeout=60):
    """What the program prints. It has to succeed."""
    done = attempt(*args, source=source, timeout=timeout)
    assert (done.returncode, done.stderr) == (0, ""), done.stderr
    return done.stdout


@cache
def example():
    return run("example")
