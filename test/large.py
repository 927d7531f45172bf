#!/usr/bin/env python3
"""Protects a table of 67 districts by 506 industry classes, and then attacks the published file."""
import collections, signal, sys

sys.dont_write_bytecode = True
from attack import Published
from tables import Table
from terminal import Program

THRESHOLD, MARGIN, SECONDS = 6, 10, 120

signal.alarm(SECONDS)
table = Table(67, 506, corner="District", name=lambda table, row: f"District {row}")
with Program(table, limit=SECONDS, threshold=THRESHOLD, margin=MARGIN) as program:
    program.press("", "blocked")
    program.finish("aeqy")

published, small = Published(table, "out.csv"), table.small_cells(THRESHOLD)
published.check_fits(table.lines)
assert published.hidden.issuperset(small)

# The cells with the least cover are the likeliest to be given away.
in_column = collections.Counter(column for _, column in published.hidden)
for cell in sorted(small, key=lambda cell: in_column[cell[1]])[:200]:
    published.check_range(cell, MARGIN)
