#!/usr/bin/env python3
"""A large staff, and a large Maildir whose reader keeps renaming a letter while it's listed."""
import os
import subprocess
import time
from pathlib import Path

ERRATA = [os.environ["PROGRAM"], "--office", "hr", "--mail", "mail"]
STAFF = int(os.environ.get("STAFF", 1000))
OTHER_MAIL = 30_000


def write_draft(days):
    filler = "".join(f"## Section {n}\n{'Some words of policy. ' * 20}\n" for n in range(50))
    headers = "Notice: leave\nSubject: Leave\nFrom: hr@example.com\n"
    Path("draft").write_text(f"{headers}## Days\n{days}\n{filler}")


def run(*command):
    began = time.monotonic()
    output = subprocess.run(ERRATA + list(command), check=True, capture_output=True, text=True)
    print(f"{command[0]}: {time.monotonic() - began:.1f} s")
    return output.stdout


def hire(names):
    rows = "".join(f"{name},{name}@example.com,{name},\n" for name in names)
    Path("hr/staff.csv").write_text("name,address,folder,groups\n" + rows)


names = [f"p{n}" for n in range(STAFF)]
Path("hr").mkdir()
hire(names)
for name in names:
    for place in ["tmp", "new", "cur"]:
        Path("mail", name, place).mkdir(parents=True)
for n in range(OTHER_MAIL):
    Path(f"mail/p0/cur/{n}.M{n}P1.host:2,S").touch()

write_draft(20)
assert run("send", "draft") == f"leave, version 1: {STAFF} delivered\n"
for name in names[1::2]:
    (letter,) = Path("mail", name, "new").iterdir()
    letter.rename(f"mail/{name}/cur/{letter.name}:2,S")
write_draft(25)
half = STAFF // 2
assert run("send", "draft") == f"leave, version 2: {half} swapped, {half} corrected\n"
assert run("report").count("yet to read") == STAFF
assert run("remind") == f"leave, version 2: {STAFF} unchanged\n"
assert run("remind", "--days", "0") == f"leave, version 2: {STAFF} reminded\n"
assert run("resend", "leave", "p0") == "leave, version 2: resent to p0\n"
assert run("report").count("yet to read (1 reminder)") == STAFF

# A large draft's only group in brackets is on its last line.
Path("hr/staff.csv").write_text(Path("hr/staff.csv").read_text().replace(",p0,", ",p0,managers"))
lines = "Ask [the [managers](url) ([of [1] each\n" * 200_000
Path("bad").write_text(Path("draft").read_text() + lines + "See [Managers].\n")
refused = subprocess.run(ERRATA + ["send", "bad"], capture_output=True, text=True)
assert refused.returncode == 2 and "line 200106: " in refused.stderr, refused.stderr

# A listing of a large folder takes many system calls, and misses a file that's renamed between
# them. A letter that's missed mustn't be taken for deleted.
hire(["p0"])
(letter,) = Path("mail/p0/new").iterdir()
for _ in range(10):
    report = subprocess.Popen(ERRATA + ["report"], stdout=subprocess.PIPE, text=True)
    for flags in ["F", "", "T", "FT"] * 25:
        letter = letter.rename(f"mail/p0/cur/{letter.name.split(':')[0]}:2,{flags}")
        time.sleep(0.001)
    assert "yet to read" in report.communicate()[0]
assert len(os.listdir("mail/p0/cur")) == OTHER_MAIL + 1

# Everyone is given another person's folder. Only the opened messages stay there.
rows = "".join(f"{name},{name}@example.com,{names[n - 1]},\n" for n, name in enumerate(names))
Path("hr/staff.csv").write_text("name,address,folder,groups\n" + rows)
for name in names[1::2]:
    (letter,) = Path("mail", name, "cur").iterdir()
    letter.rename(str(letter).rstrip("S"))
assert run("deliver") == f"leave, version 2: {STAFF} swapped\n"
assert all(len(os.listdir(f"mail/{name}/cur")) == 1 for name in names[1::2])
assert run("report").count("-       2       yet to read") == STAFF

# A resend to a newcomer looks through every history for whoever last had their folder.
hire(["newcomer"] + names)
for place in ["tmp", "new", "cur"]:
    Path("mail/newcomer", place).mkdir(parents=True)
assert run("resend", "leave", "newcomer") == "leave, version 2: resent to newcomer\n"

# The notice's file is restored from before a version that only the last person was sent.
saved = Path("hr/notices/leave.json")
backup = saved.read_bytes()
hire(names[-1:])
write_draft(30)
run("send", "draft")
saved.write_bytes(backup)
hire(["newcomer"])
refused = subprocess.run(ERRATA + ["send", "draft"], capture_output=True, text=True)
assert (refused.returncode, refused.stdout) == (2, ""), refused.stdout
assert f"leave: {names[-1]} was sent version 3" in refused.stderr, refused.stderr

# A real Maildir is still the same one after it's renamed.
Path(f"hr/people/{names[-1]}").rename("moved_away")
(letter,) = Path("mail/newcomer/new").iterdir()
letter = letter.rename(f"mail/newcomer/cur/{letter.name}:2,S")
Path("hr/staff.csv").write_text("name,address,folder,groups\ncy,cy@example.com,newcomer,\n")
run("report")
letter.rename(str(letter).rstrip("S"))
Path("mail/newcomer").rename("mail/renamed")
Path("hr/staff.csv").write_text("name,address,folder,groups\nnewcomer,n@example.com,renamed,\n")
assert "up to date" in run("report")
