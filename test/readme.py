#!/usr/bin/env python3
"""README.md's example runs as shown, and prints what it says."""
import os
import re
import subprocess
from pathlib import Path

readme = (Path(__file__).parent.parent / "README.md").read_text()
commands, printed = re.search(r"```sh\n(.*?)```.*?```text\n(.*?)```", readme, re.DOTALL).groups()

Path("bin").mkdir()
Path("bin/errata").symlink_to(os.environ["PROGRAM"])
path = f"{Path('bin').resolve()}:{os.environ['PATH']}"
ran = subprocess.run(
    ["sh", "-ec", commands], env=os.environ | {"PATH": path}, capture_output=True, text=True
)
assert (ran.returncode, ran.stdout.rstrip()) == (0, printed.rstrip()), ran
