#!/usr/bin/env -S python3 -B
"""Switches far more, and far larger, settings files than anyone is likely to have."""
import time

from helpers import Home, save_by_rename


def timed_switch(home, client, what):
    start = time.monotonic()
    home.run("switch", client)
    print(f"{what}: {time.monotonic() - start:.2f} s")


home = Home()
paths = home.manage(*(f"app{number % 50}/rc{number}" for number in range(500)))
for path in paths:
    save_by_rename(path, f"{path.name}\n")
timed_switch(home, "globex", "500 strays")
assert all(path.read_text() == "globex\n" for path in paths)
timed_switch(home, "acme", "500 links")
assert all(path.read_text() == f"{path.name}\n" for path in paths)

large = "".join(f"setting {number} = on\n" for number in range(1_000_000))
paths[0].write_text(large)
save_by_rename(paths[0], large + "one more\n")
timed_switch(home, "globex", "a stray of a million lines")
assert home.version("acme", paths[0]) == large + "one more\n"
