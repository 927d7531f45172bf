#!/usr/bin/env python3
"""Protects a table of 67 districts by 506 industry classes, and then attacks the published file."""
import csv, fcntl, os, pty, random, signal, struct, subprocess, termios

ROWS, COLUMNS, THRESHOLD, MARGIN = 67, 506, 6, 10

signal.alarm(120)
rng = random.Random(1)
districts = [1 + rng.lognormvariate(0, 1) for _ in range(ROWS)]
classes = [0.5 + rng.lognormvariate(1.5, 1.5) for _ in range(COLUMNS)]
counts = [[int(d * c * rng.lognormvariate(0, 0.7)) for c in classes] for d in districts]
with_totals = [line + [sum(line)] for line in counts]
with_totals.append([sum(column) for column in zip(*with_totals)])
names = [f"District {r}" for r in range(ROWS)] + ["Total"]
with open("table.csv", "w", newline="") as file:
    writer = csv.writer(file)
    writer.writerow(["District"] + [f"Class {c}" for c in range(COLUMNS)] + ["Total"])
    writer.writerows([name] + line for name, line in zip(names, with_totals))
    writer.writerows([["#threshold", THRESHOLD], ["#margin", MARGIN]])

keyboard, terminal = pty.openpty()
fcntl.ioctl(terminal, termios.TIOCSWINSZ, struct.pack("HHHH", 50, 200, 0, 0))
program = subprocess.Popen(
    [os.environ["PROGRAM"], "table.csv", "out.csv"],
    stdin=terminal, stdout=terminal, env={**os.environ, "TERM": "xterm"})
os.close(terminal)
shown = b""
while b"blocked" not in shown:
    shown += os.read(keyboard, 65536)
os.write(keyboard, b"aeqy")
try:
    while os.read(keyboard, 65536):
        pass
except OSError:  # This is how Linux reports that the terminal has closed.
    pass
assert program.wait() == 0

with open("out.csv", encoding="utf-8-sig", newline="") as file:
    published = [record[1:] for record in csv.reader(file)][1:]
cells = [(r, c) for r in range(ROWS) for c in range(COLUMNS)]
hidden = {(r, c) for r, c in cells if published[r][c] == "S"}
small = [(r, c) for r, c in cells if 0 < counts[r][c] < THRESHOLD]
assert hidden.issuperset(small)
assert published == [["S" if (r, c) in hidden else str(count) for c, count in enumerate(line)]
                     for r, line in enumerate(with_totals)]

in_row = [[c for c in range(COLUMNS) if (r, c) in hidden] for r in range(ROWS)]
in_column = [[r for r in range(ROWS) if (r, c) in hidden] for c in range(COLUMNS)]


def nudge(table, row, column, by):
    """Changes a cell by 1 or -1, if other hidden cells can make up for it."""
    queue, seen = [(column, [(row, column, by)])], {column}
    if table[row][column] + by < 0:
        return False
    for c, changes in queue:
        for r in in_column[c]:
            if (r, c) == (row, column) or table[r][c] - by < 0:
                continue
            if r == row:
                for at_row, at_column, change in changes + [(r, c, -by)]:
                    table[at_row][at_column] += change
                return True
            for following in in_row[r]:
                if following not in seen and table[r][following] + by >= 0:
                    seen.add(following)
                    queue.append((following, changes + [(r, c, -by), (r, following, by)]))
    return False


# The cells with the least cover are the likeliest to be given away.
for row, column in sorted(small, key=lambda cell: len(in_column[cell[1]]))[:200]:
    table, width = [line[:] for line in counts], 0
    while nudge(table, row, column, -1):
        pass
    while width < MARGIN and nudge(table, row, column, 1):
        width += 1
    assert width == MARGIN, f"district {row}, class {column} has a range only {width} wide"
