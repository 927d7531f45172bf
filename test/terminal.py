"""Runs the built program, PROGRAM, on a terminal of its own."""
import fcntl, os, pty, select, struct, subprocess, termios, time

DOWN, REDRAW = "\x1b[B", "\x0c"


class Program:
    """Writes the table and its settings to table.csv, and opens that. Each step has `limit` seconds."""

    def __init__(self, table, published="out.csv", limit=10, **settings):
        self.limit = limit
        self.title = f"{table.total} rows by {table.columns}, with {settings}"
        table.write("table.csv", **settings)
        if os.path.exists(published):
            os.remove(published)
        self.keyboard, terminal = pty.openpty()
        fcntl.ioctl(terminal, termios.TIOCSWINSZ, struct.pack("HHHH", 50, 200, 0, 0))
        self.process = subprocess.Popen(
            [os.environ["PROGRAM"], "table.csv", published],
            stdin=terminal, stdout=terminal, env={**os.environ, "TERM": "xterm"})
        os.close(terminal)

    def __enter__(self):
        return self

    def __exit__(self, *_):
        self.process.kill()
        self.process.wait()
        os.close(self.keyboard)

    def press(self, keys, awaited):
        """Returns what's drawn until `awaited` is."""
        start, shown = time.monotonic(), b""
        os.write(self.keyboard, keys.encode())
        while awaited.encode() not in shown:
            left = start + self.limit - time.monotonic()
            assert left > 0 and select.select([self.keyboard], [], [], left)[0], (
                f"{self.title}: {keys[:1] or 'opening'} took over {self.limit} seconds")
            shown += os.read(self.keyboard, 65536)
        return shown

    def seconds_for(self, keys, awaited):
        start = time.monotonic()
        self.press(keys, awaited)
        return time.monotonic() - start

    def change(self, keys):
        """Keys wait their turn, so what's then typed in a dialog shows that the change is done."""
        word = f"done{time.monotonic_ns()}"
        self.press(f"{keys}t{word}{REDRAW}", word)
        os.write(self.keyboard, b"\x1b")

    def finish(self, keys):
        """Presses keys that end by quitting, and checks that it exits cleanly."""
        try:
            self.press(keys, "words that are never drawn")
        except OSError:  # This is how Linux reports that the terminal has closed.
            pass
        assert self.process.wait() == 0
