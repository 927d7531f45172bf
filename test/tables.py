"""Draws large tables, with counts that are spread about as a real table's are."""
import csv, random

ISLANDS = [[3, 1, 10, 6, 1, 4, 3, 7, 8], [1, 1, 1, 3, 10, 5, 3]]  # each region's districts


class Table:
    """A layout is a number of districts, or a list of layouts that each have a subtotal.

    Rows are numbered in the file's order, in which each sum follows its own rows and Total is last.
    """

    def __init__(self, layout, columns, rng=None, corner="Area", name=lambda table, row: f"Area {row}"):
        self.corner, self.columns = corner, columns
        self.children = []  # for each row, the rows that it adds up directly
        self.ranges = {}  # for each subtotal, its first row and its last
        self.total = self.add_sum(layout)
        self.parent = {child: row for row, children in enumerate(self.children) for child in children}
        self.districts = [row for row, children in enumerate(self.children) if not children]
        self.names = [name(self, row) for row in range(self.total)] + ["Total"]

        rng = rng or random.Random(1)
        sizes = [1 + rng.lognormvariate(0, 1) for _ in self.districts]
        classes = [0.5 + rng.lognormvariate(1.5, 1.5) for _ in range(columns)]
        self.lines = self.added_up({row: [int(size * c * rng.lognormvariate(0, 0.7)) for c in classes]
                                    for row, size in zip(self.districts, sizes)})

    def add_row(self, children):
        self.children.append(children)
        return len(self.children) - 1

    def add_sum(self, layout):
        return self.add_row([self.add_row([]) for _ in range(layout)] if isinstance(layout, int)
                            else [self.add_subtotal(part) for part in layout])

    def add_subtotal(self, layout):
        first = len(self.children)
        row = self.add_sum(layout)
        self.ranges[row] = (first, row - 1)
        return row

    def added_up(self, counts):
        """Works out every row, with its total, from the districts' counts alone."""
        lines = []
        for row, children in enumerate(self.children):
            parts = [lines[child] for child in children] or [counts[row][:self.columns]]
            lines.append([sum(column) for column in zip(*parts)])
        return [line + [sum(line)] for line in lines]

    def small_cells(self, threshold):
        return [(row, column) for row in range(self.total) for column in range(self.columns)
                if 0 < self.lines[row][column] < threshold]

    def write(self, path, **settings):
        names = self.names
        with open(path, "w", newline="") as file:
            writer = csv.writer(file)
            writer.writerow([self.corner] + [f"Class {c}" for c in range(self.columns)] + ["Total"])
            writer.writerows([name] + line for name, line in zip(names, self.lines))
            writer.writerows(["#subtotal", names[row], names[first], names[last]]
                             for row, (first, last) in self.ranges.items())
            writer.writerows([f"#{key}", value] for key, value in settings.items())
