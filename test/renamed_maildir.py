#!/usr/bin/env python3
"""On a real disk, what was seen opened in a Maildir still counts after that's renamed."""
from pathlib import Path

from workplace import hire, list_staff, mark_unread, open_unread, run, send

hire(["ann"])
send(20)
letter = open_unread("ann")
list_staff({"cy": "ann"})
run("report")
mark_unread(letter)
Path("mail/ann").rename("mail/renamed")
list_staff({"ann": "renamed"})
assert "up to date" in run("report")
