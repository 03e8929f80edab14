"""What the scripts share. Each Home is a fresh home folder for the built program."""
import os
import subprocess
import tempfile
from pathlib import Path

PROGRAM = os.environ["PROGRAM"]


class Home:
    """Has the clients acme, who is active, and globex."""

    def __init__(self):
        self.path = Path(tempfile.mkdtemp(dir=".")).resolve()
        self.store = self.path / ".local/share/oneclient"
        self.env = {"HOME": str(self.path), "PATH": os.environ["PATH"]}
        self.run("new", "acme")
        self.run("new", "globex")
        self.run("switch", "acme")

    def attempt(self, *args, wrapper=()):
        return subprocess.run([*wrapper, PROGRAM, *args], env=self.env, cwd=self.path,
                              capture_output=True, text=True, timeout=300)

    def run(self, *args):
        done = self.attempt(*args)
        assert (done.returncode, done.stderr) == (0, ""), done
        return done.stdout

    def manage(self, *names):
        """Gives each client a version of each file, which holds the client's name."""
        paths = [self.path / name for name in names]
        for path in paths:
            path.parent.mkdir(parents=True, exist_ok=True)
            path.write_text("acme\n")
        self.run("add", *paths)
        self.run("switch", "globex")
        for path in paths:
            path.write_text("globex\n")
        self.run("switch", "acme")
        return paths

    def version(self, client, path):
        return Path(f"{self.store}/clients/{client}/files{path}").read_text()


def save_by_rename(path, text):
    draft = path.with_name("draft")
    draft.write_text(text)
    draft.replace(path)
