#!/usr/bin/env python3
"""Every command works in a large Maildir, and a letter that's renamed as it's listed is found."""
import os
import subprocess
import time
from pathlib import Path

from workplace import ERRATA, hire, list_staff, run, send

OTHER_MAIL = 30_000

hire(["ann"])
for n in range(OTHER_MAIL):
    Path(f"mail/ann/cur/{n}.M{n}P1.host:2,S").touch()

assert send(20) == "leave, version 1: 1 delivered\n"
assert send(25) == "leave, version 2: 1 swapped\n"
assert run("remind", "--days", "0") == "leave, version 2: 1 reminded\n"
assert run("resend", "leave", "ann") == "leave, version 2: resent to ann\n"

# A listing of a large folder takes many system calls, and misses a file that's renamed between
# them. A letter that's missed mustn't be taken for deleted.
(letter,) = Path("mail/ann/new").iterdir()
for _ in range(10):
    report = subprocess.Popen(ERRATA + ["report"], stdout=subprocess.PIPE, text=True)
    for flags in ["F", "", "T", "FT"] * 25:
        letter = letter.rename(f"mail/ann/cur/{letter.name.split(':')[0]}:2,{flags}")
        time.sleep(0.001)
    assert "yet to read" in report.communicate()[0]
assert len(os.listdir("mail/ann/cur")) == OTHER_MAIL + 1

# Her letter is all that's taken from it once it's someone else's.
list_staff({"bo": "ann"})
assert run("deliver") == "leave, version 2: 1 swapped\n"
assert len(os.listdir("mail/ann/cur")) == OTHER_MAIL
