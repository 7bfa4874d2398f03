#!/usr/bin/env python3
"""Carries on a season of 10,000 steps in the built program, with a real file, lock and kill."""
import contextlib
import os
import pathlib
import select
import statistics
import tempfile
import time

from helpers import TO_PIPS_GATE, press, sitting


def expect_failure(program, path):
    assert program.wait(30) == 1
    lines = program.stderr.read().decode().splitlines()
    assert len(lines) == 1 and str(path) in lines[0], lines


with tempfile.TemporaryDirectory() as folder:
    path = pathlib.Path(folder, "season")
    with sitting("--season", path) as (_, keyboard):
        press(keyboard, "", until="Take your ball")
        press(keyboard, " " + TO_PIPS_GATE, until="← 5  → 0")
        with sitting("--season", path) as (second, _):
            expect_failure(second, path)

    # Typing these would wait for the disk 10,000 times.
    path.write_bytes(path.read_bytes() + b"ad" * 5000)

    with sitting("--season", path) as (_, keyboard):
        press(keyboard, "", until="Take your ball")
        press(keyboard, " ", until="← 5005  → 5000")
        seconds = []
        for laps in range(5001, 5051):
            start = time.monotonic()
            press(keyboard, "ad", until=f"← {laps + 5}  → {laps}")
            seconds.append((time.monotonic() - start) / 2)
        assert statistics.median(seconds) < 0.1, seconds
        press(keyboard, "wd", until="(o_o)")

    with sitting("--season", path) as (program, keyboard):
        press(keyboard, "", until="Take your ball")
        press(keyboard, " i", until="THROUGH!")

        # Ctrl-L has it draw whole rows, and not just the cells that changed.
        press(keyboard, "\x0c", until="Knew 10108 of your 10116 steps.")

        # A step can't be stored in a file that's gone.
        assert os.listdir(folder) == ["season"]
        path.unlink()
        os.write(keyboard, b" w")
        with contextlib.suppress(OSError):
            while select.select([keyboard], [], [], 30)[0] and os.read(keyboard, 65536):
                pass
        expect_failure(program, path)
