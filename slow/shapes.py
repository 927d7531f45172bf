#!/usr/bin/env python3
"""Times large tables of other shapes, with drawn counts and margins. Run `stet build` first."""
import os, random, sys, tempfile

project = os.path.dirname(os.path.dirname(os.path.abspath(__file__)))
os.environ.setdefault("PROGRAM", f"{project}/tmp/main")
sys.path.append(f"{project}/test")
sys.dont_write_bytecode = True
from tables import Table
from terminal import Program

# Some of these have cells that no hiding can protect, so they aren't exported. The last has four
# levels of subtotals and draws a margin of 47, which takes about 20 seconds a step.
rng = random.Random(2)
with tempfile.TemporaryDirectory() as folder:
    os.chdir(folder)
    for layout, columns, limit in [
            (19, 2400, 10), (200, 200, 10), (8000, 5, 10), ([[40] * 6] * 10, 19, 10), ([2] * 400, 30, 10),
            ([[[[3] * 3] * 3] * 3] * 2, 150, 45)]:
        table = Table(layout, columns, random.Random(rng.random()))
        with Program(table, limit=limit, margin=rng.randint(10, 60)) as program:
            program.press("", "blocked")
            program.change("h")
            program.change("a")
