#!/usr/bin/env python3
"""Protects 67 districts in 16 regions and 2 islands, and then attacks the published file.

It also writes every extract, to a folder outside the working one, which the limits have to allow.
"""
import os, random, signal, sys

sys.dont_write_bytecode = True
from attack import Published, read_rows
from tables import ISLANDS, Table
from terminal import DOWN, Program

THRESHOLD, MARGIN = 6, 3  # the program's usual ones, since the file has no settings
SECONDS = 120


def name_of(table, row):
    islands, subtotals = table.children[table.total], list(table.ranges)
    if row in islands:
        return f"Island {islands.index(row)}"
    return f"Region {subtotals.index(row)}" if row in subtotals else f"District {row}"


def publish(table, path):
    """Returns how long the slower of two changes took."""
    with Program(table, path, limit=SECONDS) as program:
        program.press("", "blocked")
        seconds = max(program.seconds_for("h", "unsaved"), program.seconds_for("a", "sensitive cell meets"))
        extracts = DOWN.join("x" if row in table.ranges else "" for row in range(table.total))
        program.finish(f"e{extracts}qy")
    return seconds


def check_extracts(table, rows, stem):
    for row, (first, last) in table.ranges.items():
        expected = rows[first:last + 1] + [("Total", rows[row][1])]
        assert read_rows(f"{stem}-{table.names[row].replace(' ', '-')}.csv") == expected


signal.alarm(SECONDS)
os.mkdir("own")
os.mkdir("web")
os.chdir("own")
for columns in (19, 506):
    rng, stem = random.Random(1), f"../web/out{columns}"
    table = Table(ISLANDS, columns, rng, name=name_of)
    seconds = publish(table, f"{stem}.csv")
    assert columns > 19 or seconds < 1, f"a change took {seconds} seconds"

    published, small = Published(table, f"{stem}.csv"), table.small_cells(THRESHOLD)
    published.check_fits(table.lines)
    check_extracts(table, published.rows, stem)
    assert published.hidden.issuperset(small)

    # Each end of a range is checked by adding the whole table up again.
    for cell in rng.sample(small, 60):
        for lines in published.check_range(cell, MARGIN):
            published.check_fits(lines)
