"""What the scripts share: running the built program, and the ways to reach a file."""
import os
import subprocess
from itertools import product
from pathlib import Path


def run(line, given=None, **streams):
    """Runs the program by the shell, so the line may redirect. `given` is its standard input."""
    streams = {"stdout": subprocess.PIPE, "stderr": subprocess.PIPE, **streams}
    return subprocess.run(f'"$PROGRAM" {line}', shell=True, input=given, **streams)


def output_of(line, given=None):
    """The same for a command that has to succeed."""
    ended = run(line, given)
    assert ended.returncode == 0, (line, ended.returncode, ended.stderr)
    return ended.stdout


def names_of(file):
    return [file, f"{file}.symlink", f"{file}.hardlink"]


def make_linked(file, contents):
    """Makes the file afresh, under each of its names."""
    _, symlink, hardlink = names = names_of(file)
    for name in names:
        Path(name).unlink(missing_ok=True)
    Path(file).write_bytes(contents)
    os.symlink(file, symlink)
    os.link(file, hardlink)


def ways_to_read(file):
    """Each way is an operand, and what the shell redirects."""
    named = [(name, "") for name in names_of(file)]
    return named + list(product(["-", "/dev/stdin"], [f"< {file}", f"<> {file}"]))


def ways_to_print(file):
    return [("", f">> {file}"), ("", f"1<> {file}")]


def ways_to_write(file):
    named = [(name, "") for name in names_of(file)]
    return named + list(product(["-", "/dev/stdout"], [f">> {file}", f"1<> {file}"]))
