#!/usr/bin/env -S python3 -B
"""Tries the built program with real editors, on real file systems."""
import os
import subprocess
import tempfile
import threading
from pathlib import Path

from helpers import Home, save_by_rename


def sed_edit_is_filed_with_its_mode():
    home = Home()
    [mail] = home.manage(".mailrc")
    mail.chmod(0o640)
    subprocess.run(["sed", "-i", "s/acme/edited/", mail], check=True)
    assert not mail.is_symlink()
    home.run("switch", "globex")
    assert mail.read_text() == "globex\n"
    home.run("switch", "acme")
    assert (mail.read_text(), mail.stat().st_mode & 0o777) == ("edited\n", 0o640)


def draft_from_before_the_switch_is_held():
    for is_written_again in (False, True):
        home = Home()
        [mail] = home.manage(".mailrc")
        draft = home.path / "draft"
        draft.write_text("begun for the first client\n")
        birth = subprocess.check_output(["stat", "-c", "%W", draft], text=True)
        if is_written_again and birth.strip() == "0":
            continue  # Only a time of creation gives this one away, and this disk has none.
        home.run("switch", "globex")
        if is_written_again:
            draft.write_text("finished later\n")
        draft.replace(mail)
        assert "it dates from before the last switch" in home.run("repair")
        assert mail.read_text() == "globex\n"


def copy_that_keeps_its_old_time_is_held():
    home = Home()
    [mail] = home.manage(".mailrc")
    backup = home.path / "backup"
    backup.write_text("written for the first client\n")
    home.run("switch", "globex")
    subprocess.run(["cp", "-p", "--remove-destination", backup, mail], check=True)
    assert "it dates from before the last switch" in home.run("repair")
    assert mail.read_text() == "globex\n"


def open_stray_stops_the_switch():
    home = Home()
    [mail] = home.manage(".mailrc")
    mail.unlink()
    with open(mail, "w") as writer:
        refused = home.attempt("switch", "globex")
        assert refused.returncode == 1 and "is being written" in refused.stderr, refused
        assert home.run("current") == "acme\n"
        assert home.version("acme", mail) == "acme\n"
        writer.write("finished\n")
    home.run("switch", "globex")
    assert home.version("acme", mail) == "finished\n"


def open_file_is_not_added():
    home = Home()
    mail = home.path / ".mailrc"
    with open(mail, "w"):
        refused = home.attempt("add", "--shared", mail)
        assert refused.returncode == 1 and "is being written" in refused.stderr, refused
    assert home.run("status") == "* acme\n  globex\n"
    assert not (home.store / "defaults").exists()


def open_file_is_not_released():
    home = Home()
    [mail] = home.manage(".mailrc")
    with open(mail, "w") as writer:
        refused = home.attempt("release", mail)
        assert refused.returncode == 1 and "is being written" in refused.stderr, refused
        writer.write("finished\n")
    home.run("release", mail)
    assert not mail.is_symlink() and mail.read_text() == "finished\n"


def open_held_edit_is_not_assigned():
    home = Home()
    [mail] = home.manage(".mailrc")
    save_by_rename(mail, "globex\nsignature\n")
    home.run("repair")
    with open(home.store / "held/1", "w") as writer:
        refused = home.attempt("assign", "1", "globex")
        assert refused.returncode == 1 and "is being written" in refused.stderr, refused
        assert home.version("globex", mail) == "globex\n"
        writer.write("reviewed\n")
    home.run("assign", "1", "globex")
    assert home.version("globex", mail) == "reviewed\n"


def open_link_keeps_writing_to_its_client():
    home = Home()
    [mail] = home.manage(".mailrc")
    with open(mail, "a") as writer:
        home.run("switch", "globex")
        writer.write("late\n")
    assert (home.version("acme", mail), mail.read_text()) == ("acme\nlate\n", "globex\n")


def odd_names_and_other_disks_work():
    home = Home()
    with tempfile.TemporaryDirectory(dir="/dev/shm" if os.path.isdir("/dev/shm") else ".") as other:
        odd = ["a b/-c", "line\nbreak", "back\\slash", os.fsdecode(b"\xff/\xfe"), "n" * 255]
        paths = home.manage(Path(other).resolve() / "rc", *odd)
        for path in paths:
            save_by_rename(path, "edited\n")
        home.run("switch", "globex")
        for path in paths:
            assert (path.read_text(), home.version("acme", path)) == ("globex\n", "edited\n")
            home.run("release", path)
            assert not path.is_symlink() and path.read_text() == "globex\n"


def a_reader_never_sees_two_clients():
    home = Home()
    paths = home.manage(*(f"rc{number}" for number in range(20)))
    readings, is_done = [], threading.Event()

    def read_in_turn():
        while not is_done.is_set():
            for path in paths + paths[::-1]:
                try:
                    readings.append(path.read_text())
                except OSError as error:
                    readings.append(repr(error))

    reader = threading.Thread(target=read_in_turn)
    reader.start()
    try:
        for client in ["globex", "acme"] * 15:
            home.run("switch", client)
    finally:
        is_done.set()
        reader.join()

    # If the paths changed one by one, the reader would go back and forth during a switch.
    assert set(readings) == {"acme\n", "globex\n"}, set(readings)
    assert sum(a != b for a, b in zip(readings, readings[1:])) <= 30


sed_edit_is_filed_with_its_mode()
draft_from_before_the_switch_is_held()
copy_that_keeps_its_old_time_is_held()
open_stray_stops_the_switch()
open_file_is_not_added()
open_file_is_not_released()
open_held_edit_is_not_assigned()
open_link_keeps_writing_to_its_client()
odd_names_and_other_disks_work()
a_reader_never_sees_two_clients()
