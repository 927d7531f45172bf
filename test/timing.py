"""Makes large tables, and times the built program on them."""
import csv, fcntl, os, pty, random, select, struct, subprocess, termios, time

REDRAW = "\x0c"
ISLANDS = [[3, 1, 10, 6, 1, 4, 3, 7, 8], [1, 1, 1, 3, 10, 5, 3]]  # each region's districts


def district_count(layout):
    return layout if isinstance(layout, int) else sum(map(district_count, layout))


def make_table(layout, columns, seed=1):
    """A layout is a number of districts, or a list of layouts that each have a subtotal."""
    rng = random.Random(seed)
    sizes = [1 + rng.lognormvariate(0, 1) for _ in range(district_count(layout))]
    classes = [0.5 + rng.lognormvariate(1.5, 1.5) for _ in range(columns)]
    counts = ([int(size * c * rng.lognormvariate(0, 0.7)) for c in classes] for size in sizes)
    rows, declarations = [], []

    def add_row(line, name=None):
        rows.append([name or f"Area {len(rows)}"] + line + [sum(line)])
        return line

    def add_subtotal(part):
        first = len(rows)
        line = add_row(add_parts(part))
        declarations.append(["#subtotal", rows[-1][0], rows[first][0], rows[-2][0]])
        return line

    def add_parts(parts):
        lines = ([add_row(next(counts)) for _ in range(parts)] if isinstance(parts, int)
                 else [add_subtotal(part) for part in parts])
        return [sum(column) for column in zip(*lines)]

    add_row(add_parts(layout), "Total")
    return [["Area"] + [f"Class {c}" for c in range(columns)] + ["Total"]] + rows + declarations


class Program:
    def __init__(self, table, margin, limit=10):
        self.limit = limit  # in seconds, for each step
        self.title = f"{len(table)} lines by {len(table[0]) - 2}, at a margin of {margin}"
        with open("table.csv", "w", newline="") as file:
            csv.writer(file).writerows(table + [["#margin", margin]])
        if os.path.exists("out.csv"):
            os.remove("out.csv")
        self.keyboard, terminal = pty.openpty()
        fcntl.ioctl(terminal, termios.TIOCSWINSZ, struct.pack("HHHH", 50, 200, 0, 0))
        self.process = subprocess.Popen(
            [os.environ["PROGRAM"], "table.csv", "out.csv"],
            stdin=terminal, stdout=terminal, env={**os.environ, "TERM": "xterm"})
        os.close(terminal)

    def __enter__(self):
        return self

    def __exit__(self, *_):
        self.process.kill()
        self.process.wait()
        os.close(self.keyboard)

    def press(self, keys, awaited):
        start, shown = time.monotonic(), b""
        os.write(self.keyboard, keys.encode())
        while awaited.encode() not in shown:
            left = start + self.limit - time.monotonic()
            assert left > 0 and select.select([self.keyboard], [], [], left)[0], (
                f"{self.title}: {keys[:1] or 'opening'} took over {self.limit} seconds")
            shown += os.read(self.keyboard, 65536)
        return shown

    def change(self, keys):
        """Keys wait their turn, so what's then typed in a dialog shows that the change is done."""
        word = f"done{time.monotonic_ns()}"
        self.press(f"{keys}t{word}{REDRAW}", word)
        os.write(self.keyboard, b"\x1b")
