#!/usr/bin/env python3
"""Takes 4,000 steps in front of a keeper in the built program, and checks that all are counted."""
from helpers import TO_PIPS_GATE, press, sitting

with sitting() as (_, keyboard):
    press(keyboard, "", until="Take your ball")
    press(keyboard, " " + TO_PIPS_GATE, until="← 5  → 0")
    for laps in range(100, 2001, 100):
        press(keyboard, "ad" * 100, until=f"← {laps + 5}  → {laps}")

    notebook = press(keyboard, "wdi", until="got past")
    assert "Knew 4008 of your 4016 steps." in notebook, notebook
    assert "← 2005 " in notebook and "→ 2000 " in notebook and "THROUGH!" in notebook, notebook
