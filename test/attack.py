"""Attacks a published file as a reader would. It shares nothing with the program."""
import csv


def read_rows(path):
    """Returns each row's name and its other fields."""
    with open(path, encoding="utf-8-sig", newline="") as file:
        return [(record[0], record[1:]) for record in list(csv.reader(file))[1:]]


class Published:
    def __init__(self, table, path):
        self.table, self.rows = table, read_rows(path)
        # A total is never hidden, so an S in its place won't fit any table.
        self.hidden = {(row, column) for row in range(table.total) for column in range(table.columns)
                       if self.rows[row][1][column] == "S"}
        self.hidden_in_row = [[column for column in range(table.columns) if (row, column) in self.hidden]
                              for row in range(table.total)]

    def check_fits(self, lines):
        """Checks that these counts add up, and would be published just as this file was."""
        assert lines == self.table.added_up(lines)
        assert self.rows == [
            (name, ["S" if (row, column) in self.hidden else str(count) for column, count in enumerate(line)])
            for row, (name, line) in enumerate(zip(self.table.names, lines))]

    def check_range(self, cell, margin):
        """Returns two tables that a reader could believe, with the cell's counts `margin` apart."""
        low = [line[:] for line in self.table.lines]
        while self.nudge(low, cell, -1):
            pass
        high = [line[:] for line in low]
        for width in range(margin):
            assert self.nudge(high, cell, 1), (
                f"{self.table.names[cell[0]]}, class {cell[1]} has a range only {width} wide")
        return low, high

    def nudge(self, lines, cell, by):
        """Changes a cell by 1 or -1, if other hidden cells can make up for it."""
        parent, children = self.table.parent, self.table.children

        # What has to be put right is a sum's row in one column, or a district's row in any.
        def own(row, column):
            return (row, column if children[row] else None)

        row, column = cell
        if lines[row][column] + by < 0:
            return False
        queue, seen = [((parent[row], column), [(row, column, by)])], {(parent[row], column)}
        for (r, c), changes in queue:
            across = self.hidden_in_row[r] if c is None else [c] if r in parent else []
            moves = [(r, at, by, (parent[r], at)) for at in across]
            moves += [(child, c, -by, own(child, c)) for child in children[r]]
            for at_row, at, change, to in moves:
                if (to in seen or (at_row, at) not in self.hidden or (at_row, at) == cell
                        or lines[at_row][at] + change < 0):
                    continue
                path = changes + [(at_row, at, change)]
                if to == own(row, column):
                    for changed_row, changed_column, amount in path:
                        lines[changed_row][changed_column] += amount
                    return True
                seen.add(to)
                queue.append((to, path))
        return False
