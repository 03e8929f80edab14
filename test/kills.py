#!/usr/bin/env -S python3 -B
"""Kills a real switch at each system call that changes a name, by way of strace."""
import itertools
import os
import shutil
import subprocess
import sys
from pathlib import Path

from helpers import Home, save_by_rename

if not shutil.which("strace") or subprocess.run(["strace", "-o", os.devnull, "true"]).returncode:
    Path(os.environ["SKIP_FILE"]).write_text("strace isn't available")
    sys.exit()


def survives_kill(call, count):
    """Returns false if the switch makes fewer calls than that."""
    home = Home()
    mail, billing = home.manage(".mailrc", "billing/code")
    shared = home.path / ".editorrc"
    shared.write_text("personal\n")
    home.run("add", "--shared", shared)
    save_by_rename(mail, "edited\n")

    killer = ["strace", "-f", "-o", os.devnull, "-e", f"inject=?{call}:signal=KILL:when={count}"]
    outcome = home.attempt("switch", "globex", wrapper=killer)
    if outcome.returncode == 0:
        return False
    assert outcome.returncode == -9, outcome

    expected = {"acme\n": ["edited\n", "acme\n"], "globex\n": ["globex\n", "globex\n"]}
    assert [mail.read_text(), billing.read_text()] == expected[home.run("current")]
    home.run("switch", "globex")
    assert [path.read_text() for path in (mail, billing, shared)] == ["globex\n"] * 2 + ["personal\n"]
    assert home.version("acme", mail) == "edited\n"
    assert home.run("review") == "no edit is held\n"
    assert sorted(os.listdir(home.path)) == [".editorrc", ".local", ".mailrc", "billing"]
    return True


kills = 0
for call in ["rename", "renameat", "renameat2", "symlinkat", "unlinkat", "mkdirat"]:
    kills += next(count for count in itertools.count(1) if not survives_kill(call, count)) - 1
assert kills >= 15, kills
