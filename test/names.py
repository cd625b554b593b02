#!/usr/bin/env python3
"""On a real disk, a notice's name of any length either works or is refused with no trace."""
import subprocess
from pathlib import Path

from workplace import ERRATA, hire


def run(*command):
    return subprocess.run(ERRATA + list(command), capture_output=True, text=True)


def files():
    return sorted([*Path("hr").rglob("*"), *Path("mail").rglob("*")])


hire(["ann"])
for size in [*range(300, 180, -1), 1]:
    name, before = "a" * size, files()
    Path("draft").write_text(f"Notice: {name}\nSubject: S\nFrom: hr@example.com\n## Days\n20\n")
    sent = run("send", "draft")
    if sent.returncode == 2:
        assert size > 200 and sent.stdout == "" and files() == before, size
    else:
        assert (sent.returncode, sent.stdout) == (0, f"{name}, version 1: 1 delivered\n"), size

assert run("deliver").returncode == 0 and run("report").returncode == 0
