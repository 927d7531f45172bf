#!/usr/bin/env python3
"""Opens large tables, protects them and exports them. No step may take more than ten seconds."""
import csv, fcntl, os, pty, random, select, struct, subprocess, termios, time

LIMIT = 10
REDRAW = "\x0c"
ISLANDS = [[3, 1, 10, 6, 1, 4, 3, 7, 8], [1, 1, 1, 3, 10, 5, 3]]  # each region's districts


def district_count(layout):
    return layout if isinstance(layout, int) else sum(map(district_count, layout))


def make_table(layout, columns, seed=1):
    """A layout is a number of districts, or a list of layouts that each have a subtotal."""
    rng = random.Random(seed)
    sizes = [1 + rng.lognormvariate(0, 1) for _ in range(district_count(layout))]
    classes = [0.5 + rng.lognormvariate(1.5, 1.5) for _ in range(columns)]
    counts = ([int(size * c * rng.lognormvariate(0, 0.7)) for c in classes] for size in sizes)
    rows, declarations = [], []

    def add_row(line, name=None):
        rows.append([name or f"Area {len(rows)}"] + line + [sum(line)])
        return line

    def add_subtotal(part):
        first = len(rows)
        line = add_row(add_parts(part))
        declarations.append(["#subtotal", rows[-1][0], rows[first][0], rows[-2][0]])
        return line

    def add_parts(parts):
        lines = ([add_row(next(counts)) for _ in range(parts)] if isinstance(parts, int)
                 else [add_subtotal(part) for part in parts])
        return [sum(column) for column in zip(*lines)]

    add_row(add_parts(layout), "Total")
    return [["Area"] + [f"Class {c}" for c in range(columns)] + ["Total"]] + rows + declarations


class Program:
    def __init__(self, table, margin):
        self.title = f"{len(table)} lines by {len(table[0]) - 2}, at a margin of {margin}"
        with open("table.csv", "w", newline="") as file:
            csv.writer(file).writerows(table + [["#margin", margin]])
        if os.path.exists("out.csv"):
            os.remove("out.csv")
        self.keyboard, terminal = pty.openpty()
        fcntl.ioctl(terminal, termios.TIOCSWINSZ, struct.pack("HHHH", 50, 200, 0, 0))
        self.process = subprocess.Popen(
            [os.environ["PROGRAM"], "table.csv", "out.csv"],
            stdin=terminal, stdout=terminal, env={**os.environ, "TERM": "xterm"})
        os.close(terminal)

    def __enter__(self):
        return self

    def __exit__(self, *_):
        self.process.kill()
        self.process.wait()
        os.close(self.keyboard)

    def press(self, keys, awaited):
        start, shown = time.monotonic(), b""
        os.write(self.keyboard, keys.encode())
        while awaited.encode() not in shown:
            left = start + LIMIT - time.monotonic()
            assert left > 0 and select.select([self.keyboard], [], [], left)[0], (
                f"{self.title}: {keys[:1] or 'opening'} took over {LIMIT} seconds")
            shown += os.read(self.keyboard, 65536)

    def change(self, keys):
        """Keys wait their turn, so what's then typed in a dialog shows that the change is done."""
        word = f"done{time.monotonic_ns()}"
        self.press(f"{keys}t{word}{REDRAW}", word)
        os.write(self.keyboard, b"\x1b")

    def protect(self):
        self.press("", "blocked")
        self.change("h")
        self.change("a")


for layout, columns, margin in [(ISLANDS, 506, 10), (ISLANDS, 506, 20), (2400, 19, 50), (30000, 19, 3)]:
    table = make_table(layout, columns)
    with Program(table, margin) as program:
        program.protect()
        program.change("e")
        assert os.path.exists("out.csv")
    with Program(table, 2) as program:
        program.press("", "blocked")
        program.change(f"m{margin}\r")

# Both Ctrl-Cs arrive while it's busy with the margin.
with Program(make_table(2400, 19), 3) as program:
    program.press("", "blocked")
    program.press("!m15\r\x03\x03", "Quit")
    program.change("ns")
    saved = open("table.csv", encoding="utf-8").read()
    assert "!" in saved and "#margin,15" in saved

# Neither the shape nor the margin should matter much. Some of these have cells that no hiding can
# protect, so they aren't exported.
rng = random.Random(2)
for layout, columns in [(19, 2400), (200, 200), (8000, 5), ([[40] * 6] * 10, 19), ([2] * 400, 30),
                        ([[[[3] * 3] * 3] * 3] * 2, 150)]:
    with Program(make_table(layout, columns, rng.random()), rng.randint(10, 60)) as program:
        program.protect()
