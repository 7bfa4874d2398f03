#!/usr/bin/env python3
"""Takes 4,000 steps in front of a keeper in the built program, and checks that all are counted."""
import fcntl
import os
import pty
import select
import struct
import subprocess
import termios

keyboard, terminal = pty.openpty()
fcntl.ioctl(terminal, termios.TIOCSWINSZ, struct.pack("4H", 24, 80, 0, 0))
program = subprocess.Popen([os.environ["PROGRAM"], "--day", "1"], stdin=terminal, stdout=terminal)
os.close(terminal)


def press(keys, until):
    """Types the keys, and returns what was drawn up to the text `until`."""
    os.write(keyboard, keys.encode())
    drawn = b""
    while until.encode() not in drawn:
        assert select.select([keyboard], [], [], 30)[0], f"it never showed {until}"
        drawn += os.read(keyboard, 65536)
    return drawn.decode(errors="replace")


try:
    press("", until="Take your ball")
    press(" wwwwwwawwwaaaaa", until="← 5  → 0")
    for laps in range(100, 2001, 100):
        press("ad" * 100, until=f"← {laps + 5}  → {laps}")

    notebook = press("wdi", until="got past")
    assert "Knew 4008 of your 4016 steps." in notebook, notebook
    assert "← 2005 " in notebook and "→ 2000 " in notebook and "THROUGH!" in notebook, notebook
finally:
    program.kill()
    program.wait()
