"""Runs the built program on a terminal of its own, for the scripts beside this file."""
import contextlib
import fcntl
import os
import pty
import select
import struct
import subprocess
import termios

# On day 1, this ends just below Pip's spot, and she has seen five steps to the left.
TO_PIPS_GATE = "wwwwwwawwwaaaaa"


@contextlib.contextmanager
def sitting(*arguments):
    """Starts the game on day 1, and kills it outright at the end."""
    keyboard, terminal = pty.openpty()
    fcntl.ioctl(terminal, termios.TIOCSWINSZ, struct.pack("4H", 24, 80, 0, 0))
    command = [os.environ["PROGRAM"], "--day", "1", *arguments]
    program = subprocess.Popen(command, stdin=terminal, stdout=terminal, stderr=subprocess.PIPE)
    os.close(terminal)
    try:
        yield program, keyboard
    finally:
        program.kill()
        program.wait()
        os.close(keyboard)


def press(keyboard, keys, until):
    """Types the keys, and returns what was drawn up to the text `until`."""
    os.write(keyboard, keys.encode())
    drawn = b""
    while until.encode() not in drawn:
        assert select.select([keyboard], [], [], 30)[0], f"it never showed {until}"
        drawn += os.read(keyboard, 65536)
    return drawn.decode(errors="replace")
