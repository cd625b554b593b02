#!/usr/bin/env python3
"""Every command, a change of everyone's folder and a restore, each for a large staff of its own."""
import os
from pathlib import Path

from workplace import hire, list_staff, mark_unread, open_unread, refusal_of_draft, run, send

STAFF = int(os.environ.get("STAFF", 1000))
NAMES = [f"p{n}" for n in range(STAFF)]


def start():
    hire(NAMES)
    assert send(20) == f"leave, version 1: {STAFF} delivered\n"


def correct_half():
    """Every other person opens version 1 before version 2. Returns the messages that they opened."""
    opened = [open_unread(name) for name in NAMES[1::2]]
    assert send(25) == f"leave, version 2: {STAFF // 2} swapped, {STAFF // 2} corrected\n"
    return opened


def every_command():
    correct_half()
    assert run("report").count("yet to read") == STAFF
    assert run("remind") == f"leave, version 2: {STAFF} unchanged\n"
    assert run("remind", "--days", "0") == f"leave, version 2: {STAFF} reminded\n"
    assert run("resend", "leave", "p0") == "leave, version 2: resent to p0\n"
    assert run("report").count("yet to read (1 reminder)") == STAFF


def everyone_changes_folder():
    """Only the opened messages stay where they were, though they're marked unread again."""
    opened = [mark_unread(letter) for letter in correct_half()]
    assert run("remind", "--days", "0") == f"leave, version 2: {STAFF} reminded\n"
    list_staff({name: NAMES[n - 1] for n, name in enumerate(NAMES)})
    assert run("deliver") == f"leave, version 2: {STAFF} swapped\n"
    assert all(list(letter.parent.iterdir()) == [letter] for letter in opened)
    assert run("report").count("-       2       yet to read\n") == STAFF


def resend_to_newcomer():
    """It looks through every history for whoever last had their folder."""
    hire(["newcomer"] + NAMES)
    assert run("resend", "leave", "newcomer") == "leave, version 1: resent to newcomer\n"


def restored_notice():
    """The notice's file is from before a version that only one person, who has left, was sent."""
    saved = Path("hr/notices/leave.json")
    backup = saved.read_bytes()
    hire(NAMES[-1:])
    send(30)
    saved.write_bytes(backup)
    hire(["newcomer"])
    assert f"leave: {NAMES[-1]} was sent version 2" in refusal_of_draft()


for check in [every_command, everyone_changes_folder, resend_to_newcomer, restored_notice]:
    print(check.__name__)
    os.mkdir(check.__name__)
    os.chdir(check.__name__)
    start()
    check()
    os.chdir("..")
