"""Makes a program that adds this package, for the scripts beside this file."""

import contextlib
import pathlib
import re
import subprocess
import sys
import tempfile

PACKAGE = pathlib.Path(__file__).resolve().parent.parent
README = (PACKAGE / "README.md").read_text()
EXAMPLES = re.findall(r"^```stet\n(.*?)^```$", README, re.MULTILINE | re.DOTALL)


def expect(condition, problem):
    if not condition:
        sys.exit(problem)


def from_readme(pattern):
    found = re.findall(pattern, README, re.MULTILINE)
    expect(len(found) == 1, f"README.md has {len(found)} matches for {pattern}, and not one")
    return found[0]


def example(words):
    """Returns the one example in README.md that has these words."""
    found = [text for text in EXAMPLES if words in text]
    expect(len(found) == 1, f"README.md has {len(found)} examples with {words}, and not one")
    return found[0]


def edited(text, *edits):
    """Makes each (old, new) replacement. One that matches nothing would test the wrong program."""
    for old, new in edits:
        expect(old in text, f"there's no {old} to replace in:\n{text}")
        text = text.replace(old, new)
    return text


class Program:
    def __init__(self, folder):
        self.folder = folder

    def write(self, name, text):
        (self.folder / name).write_text(text)

    def allow_editing(self, folder):
        manifest = (self.folder / "package.stet").read_text()
        self.write("package.stet", edited(manifest, ("may run nothing", f"may edit {folder}")))

    def run(self, *command, code=0):
        """Returns what the command printed. It has to exit with that code."""
        done = subprocess.run(command, cwd=self.folder, capture_output=True, text=True, timeout=300)
        printed = done.stdout + done.stderr
        expect(done.returncode == code, f"{printed}{command} gave {done.returncode}, not {code}")
        return printed


@contextlib.contextmanager
def new_program():
    """Yields an empty program that has added the package and its grant, as README.md says."""
    with tempfile.TemporaryDirectory() as name:
        work = pathlib.Path(name)
        (work / "hbridge").symlink_to(PACKAGE)
        Program(work).run(*from_readme(r"^    (stet new .*) && cd app$").split())
        program = Program(work / "app")
        program.run(*from_readme(r"^    (stet add .*)$").split())
        grant = from_readme(r"^    package lab/hbridge .*\n    (  may .*\n)")
        program.write("package.stet", (program.folder / "package.stet").read_text() + grant)
        yield program
