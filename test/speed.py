#!/usr/bin/env python3
"""Opens large tables, protects them and exports them. No step may take more than ten seconds.

That's for an optimized build, so run it by `stet test --thorough --scripts`.
"""
import os, re, sys

sys.dont_write_bytecode = True
from tables import ISLANDS, Table
from terminal import Program

# Each table, with how many cells the slow search of earlier versions hid beside its small counts.
for layout, columns, margin, covers in [
        (ISLANDS, 506, 10, 2520), (ISLANDS, 506, 20, 3878), (2400, 19, 50, 2562), (30000, 19, 3, 1122)]:
    table = Table(layout, columns)
    with Program(table, margin=margin) as program:
        status = re.search(rb"([\d,]+) red cells. Press a to hide (\d+) more", program.press("", " more"))
        assert int(status[2]) - int(status[1].replace(b",", b"")) <= 1.01 * covers, status[0]
        for key in "hae":
            program.change(key)
        assert os.path.exists("out.csv")
    with Program(table, margin=2) as program:
        program.press("", "blocked")
        program.change(f"m{margin}\r")

# Both Ctrl-Cs arrive while it's busy with the margin.
with Program(Table(2400, 19), margin=3) as program:
    program.press("", "blocked")
    program.press("!m15\r\x03\x03", "Quit")
    program.change("ns")
    saved = open("table.csv", encoding="utf-8").read()
    assert "!" in saved and "#margin,15" in saved
