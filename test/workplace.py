"""Helpers for the scripts, each of which starts in an empty folder of its own."""
import os
import subprocess
import time
from pathlib import Path

ERRATA = [os.environ["PROGRAM"], "--office", "hr", "--mail", "mail"]


def make_maildir(folder):
    for place in ["tmp", "new", "cur"]:
        Path("mail", folder, place).mkdir(parents=True, exist_ok=True)


def list_staff(folders, groups=""):
    """Takes each person's folder by their name."""
    rows = "".join(f"{name},{name}@example.com,{at},{groups}\n" for name, at in folders.items())
    Path("hr").mkdir(exist_ok=True)
    Path("hr/staff.csv").write_text("name,address,folder,groups\n" + rows)


def hire(names, groups=""):
    for name in names:
        make_maildir(name)
    list_staff({name: name for name in names}, groups)


def write_draft(days, more=""):
    """Writes a notice of about 20 KB."""
    filler = "".join(f"## Section {n}\n{'Some words of policy. ' * 20}\n" for n in range(50))
    headers = "Notice: leave\nSubject: Leave\nFrom: hr@example.com\n"
    Path("draft").write_text(f"{headers}## Days\n{days}\n{filler}{more}")


def run(*command):
    """Returns what a command that succeeds prints."""
    began = time.monotonic()
    output = subprocess.run(ERRATA + list(command), check=True, capture_output=True, text=True)
    print(f"{command[0]}: {time.monotonic() - began:.1f} s")
    return output.stdout


def send(days):
    write_draft(days)
    return run("send", "draft")


def refusal_of_draft():
    refused = subprocess.run(ERRATA + ["send", "draft"], capture_output=True, text=True)
    assert (refused.returncode, refused.stdout) == (2, ""), refused
    return refused.stderr


def open_unread(folder):
    (letter,) = Path("mail", folder, "new").iterdir()
    return letter.rename(f"mail/{folder}/cur/{letter.name}:2,S")


def mark_unread(letter):
    return letter.rename(str(letter).removesuffix("S"))
