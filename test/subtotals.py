#!/usr/bin/env python3
"""Protects 67 districts in 16 regions and 2 islands, and then attacks the published file.

It also writes every extract, to a folder outside the working one, which the limits have to allow.
"""
import csv, fcntl, os, pty, random, signal, struct, subprocess, termios, time

ISLANDS = [[3, 1, 10, 6, 1, 4, 3, 7, 8], [1, 1, 1, 3, 10, 5, 3]]  # each region's districts
THRESHOLD, MARGIN = 6, 3

# Each row, in the file's order, with the districts that it adds up and the row that it's part of.
members, parent, declarations = {}, {}, []
for island, regions in enumerate(ISLANDS):
    top = len(members)
    for size in regions:
        region = f"Region {len(declarations)}"
        districts = [f"District {len(members) + at}" for at in range(size)]
        members |= {name: [name] for name in districts} | {region: districts}
        parent |= {name: region for name in districts} | {region: f"Island {island}"}
        declarations.append(["#subtotal", region, districts[0], districts[-1]])
    rows = list(members)[top:]
    members[f"Island {island}"] = [name for name in rows if name.startswith("District")]
    parent[f"Island {island}"] = "Total"
    declarations.append(["#subtotal", f"Island {island}", rows[0], rows[-1]])
members["Total"] = [name for name in members if name.startswith("District")]
children = {row: [name for name in parent if parent[name] == row] for row in members}


def added_up(counts):
    """Works out every row, with its total, from the districts alone."""
    lines = {row: [sum(c) for c in zip(*(counts[name] for name in members[row]))] for row in members}
    return {row: line + [sum(line)] for row, line in lines.items()}


def read_rows(path):
    with open(path, encoding="utf-8-sig", newline="") as file:
        return [(record[0], record[1:]) for record in list(csv.reader(file))[1:]]


def publish(table, columns):
    """Returns the published rows, and how long the slower of two changes took."""
    with open(f"own/table{columns}.csv", "w", newline="") as file:
        writer = csv.writer(file)
        writer.writerow(["Area"] + [f"Class {c}" for c in range(columns)] + ["Total"])
        writer.writerows([[row] + line for row, line in table.items()] + declarations)
    keyboard, terminal = pty.openpty()
    fcntl.ioctl(terminal, termios.TIOCSWINSZ, struct.pack("HHHH", 50, 200, 0, 0))
    program = subprocess.Popen(
        [os.environ["PROGRAM"], f"table{columns}.csv", f"../web/out{columns}.csv"], cwd="own",
        stdin=terminal, stdout=terminal, env={**os.environ, "TERM": "xterm"})
    os.close(terminal)

    def press(keys, awaited):
        start, shown = time.monotonic(), b""
        os.write(keyboard, keys)
        while awaited not in shown:
            shown += os.read(keyboard, 65536)
        return time.monotonic() - start

    press(b"", b"blocked")
    seconds = max(press(b"h", b"unsaved"), press(b"a", b"sensitive cell meets"))
    extracts = b"\x1b[B".join(b"x" if children[row] else b"" for row in list(table)[:-1])
    try:
        press(b"e" + extracts + b"qy", b"the end")
    except OSError:  # This is how Linux reports that the terminal has closed.
        pass
    assert program.wait() == 0
    return dict(read_rows(f"web/out{columns}.csv")), seconds


def nudge(table, published, row, column, by):
    """Changes a cell by 1 or -1, if other hidden cells can make up for it."""
    def own(row, column):
        return (row, column if children[row] else None)

    if table[row][column] + by < 0:
        return False
    queue, seen = [((parent[row], column), [(row, column, by)])], {(parent[row], column)}
    for (r, c), changes in queue:
        if (r, c) == own(row, column):
            for at_row, at_column, change in changes:
                table[at_row][at_column] += change
            return True
        across = range(len(table[r]) - 1) if c is None else [c] if r in parent else []
        moves = [(r, at, by, (parent[r], at)) for at in across]
        moves += [(child, c, -by, own(child, c)) for child in children[r]]
        for at_row, at, change, to in moves:
            if (published[at_row][at] == "S" and (at_row, at) != (row, column)
                    and table[at_row][at] + change >= 0 and to not in seen):
                seen.add(to)
                queue.append((to, changes + [(at_row, at, change)]))
    return False


def check_fits(table, published):
    assert table == added_up({name: table[name][:-1] for name in members["Total"]})
    assert list(published) == list(table)
    assert all(field in ("S", str(count))
               for row in table for field, count in zip(published[row], table[row], strict=True))


def check_extracts(published, columns):
    names, rows = list(published), list(published.items())
    for _, name, first, last in declarations:
        expected = rows[names.index(first):names.index(last) + 1] + [("Total", published[name])]
        assert read_rows(f"web/out{columns}-{name.replace(' ', '-')}.csv") == expected


signal.alarm(120)
os.mkdir("own")
os.mkdir("web")
for columns in (19, 506):
    rng = random.Random(1)
    sizes = {name: 1 + rng.lognormvariate(0, 1) for name in members["Total"]}
    classes = [0.5 + rng.lognormvariate(1.5, 1.5) for _ in range(columns)]
    truth = added_up({name: [int(size * c * rng.lognormvariate(0, 0.7)) for c in classes]
                      for name, size in sizes.items()})
    published, seconds = publish(truth, columns)
    assert columns > 19 or seconds < 1, f"a change took {seconds} seconds"
    check_fits(truth, published)
    check_extracts(published, columns)
    assert "S" not in published["Total"] + [line[-1] for line in published.values()]
    small = [(row, c) for row in parent for c in range(columns) if 0 < truth[row][c] < THRESHOLD]
    assert all(published[row][c] == "S" for row, c in small)

    # Each end of a range is checked by adding the whole table up again.
    for row, column in rng.sample(small, 60):
        table, width = {name: line[:] for name, line in truth.items()}, 0
        while nudge(table, published, row, column, -1):
            pass
        check_fits(table, published)
        while width < MARGIN and nudge(table, published, row, column, 1):
            width += 1
        check_fits(table, published)
        assert width == MARGIN, f"{row}, class {column} has a range only {width} wide"
