#!/usr/bin/env python3
"""Starts the built program without a terminal, in each way, and checks that no file changes."""
import fcntl
import itertools
import os
import pathlib
import pty
import signal
import subprocess
import tempfile
import termios

SEASON = b"They Know Your Feints, season format 2\n1\nww"
NO_TERMINAL = "can't use the terminal"

# What the file holds, and what the game should say. A power cut can leave that zero.
FILES = [
    (None, NO_TERMINAL),
    (SEASON, NO_TERMINAL),
    (SEASON + b"\0", NO_TERMINAL),
    (b"hello", "can't be read as a season"),
]


def own_terminal():
    fcntl.ioctl(terminal, termios.TIOCSCTTY, 0)


def lose_terminal():
    """Leaves this process in the background, with no shell that could bring it back."""
    own_terminal()
    job = os.fork()
    if job == 0:
        signal.pause()
    os.setpgid(job, job)
    os.tcsetpgrp(terminal, job)
    os.kill(job, signal.SIGKILL)
    os.waitpid(job, 0)


def contents(folder):
    return {path: (path.read_bytes(), path.stat().st_mtime_ns) for path in folder.iterdir()}


keyboard, terminal = pty.openpty()
streams = [terminal, subprocess.PIPE, subprocess.DEVNULL]
starts = [
    start
    for start in itertools.product(streams, streams, [None, own_terminal])
    if start[:2] != (terminal, terminal)
] + [(terminal, terminal, lose_terminal)]

for start, (held, reason), day in itertools.product(starts, FILES, [[], ["--day", "1"]]):
    with tempfile.TemporaryDirectory() as name:
        folder = pathlib.Path(name)
        if held is not None:
            (folder / "four").write_bytes(held)
        before = contents(folder)
        ended = subprocess.run(
            [os.environ["PROGRAM"], "--season", folder / "four", *day],
            stdin=start[0],
            stdout=start[1],
            stderr=subprocess.PIPE,
            start_new_session=True,
            preexec_fn=start[2],
            timeout=30,
        )
        assert ended.returncode == 1 and reason in ended.stderr.decode(), (start, ended)
        assert contents(folder) == before, f"the folder changed: {start}, {held}, {day}"
