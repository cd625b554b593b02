#!/usr/bin/env python3
"""Runs real sends, reminds and resends together, killing some, while readers rename their mail."""
import email
import email.policy
import os
import random
import re
import subprocess
import threading
import time
from pathlib import Path

ERRATA = [os.environ["PROGRAM"], "--office", "hr", "--mail", "mail"]
PEOPLE = {f"p{n}": ["depot", "shop"][n % 2] for n in range(24)}
SENDERS, DRAFTS_EACH = 4, 25


def write_draft(path, rng):
    """Returns the draft's sections, as (group, text) by heading."""
    sections = {"Days": (None, f"{rng.randrange(3)} días")}
    for heading in ["Keys", "Pets", "Hours"]:
        if rng.random() < 0.8:
            group = rng.choice([None, "depot", "shop"])
            sections[heading] = (group, f"for {group or 'all'}: {rng.randrange(2)}")
    text = "Notice: leave\nSubject: Congés\nFrom: Zoë <hr@example.com>\n"
    for heading, (group, words) in sections.items():
        text += f"## {heading}{f' [{group}]' if group else ''}\n{words}\n"
    Path(path).write_text(text, encoding="utf-8")
    return sections


class Reader:
    def __init__(self, name):
        self.name, self.folder = name, Path("mail", name)
        self.beliefs, self.opened, self.versions = {}, {}, []
        for place in ["tmp", "new", "cur"]:
            (self.folder / place).mkdir(parents=True)

    def unread(self):
        paths = [*(self.folder / "new").iterdir(), *(self.folder / "cur").iterdir()]
        return [path for path in paths if not path.name.endswith("S")]

    def rename(self, path, flags):
        renamed = self.folder / "cur" / f"{path.name.split(':')[0]}:2,{flags}"
        try:
            path.rename(renamed)
        except FileNotFoundError:
            return  # A sender won the race.
        if flags == "S":
            self.opened[renamed] = renamed.read_bytes()
            self.read(self.opened[renamed])

    def read(self, raw):
        message = email.message_from_bytes(raw, policy=email.policy.default)
        assert not message.defects and message["From"] == "Zoë <hr@example.com>"
        subject = message["Subject"].removeprefix("Reminder: ")
        assert subject.startswith("Correction: Congés") == bool(self.versions)
        self.versions.append(int(message["Subject"].split()[-1].rstrip(")")))
        body = message.get_content()
        assert ("for shop" if PEOPLE[self.name] == "depot" else "for depot") not in body
        for section in ("\n" + body).split("\n## ")[1:]:
            title, *lines = section.splitlines()
            kind, _, heading = title.rpartition(": ")
            if kind == "No longer applies to you":
                del self.beliefs[heading]
                continue
            assert self.beliefs.get(heading) == (lines[4][2:] if kind == "Changed" else None)
            assert self.beliefs.get(heading) != lines[1]
            self.beliefs[heading] = lines[1]


def send_drafts(number, problems):
    rng = random.Random(number)
    for _ in range(DRAFTS_EACH):
        write_draft(f"draft{number}", rng)
        for command in [["send", f"draft{number}"], ["remind", "leave", "--days", "0"]]:
            sender = subprocess.Popen(ERRATA + command, stdout=subprocess.DEVNULL)
            if rng.random() < 0.4:
                time.sleep(rng.random() * 0.04)
                sender.kill()
            if sender.wait() not in (0, -9):
                problems.append(f"a sender exited with {sender.returncode}")
            if command[0] == "send" and not Path("hr/notices/leave.json").exists():
                break  # There's nothing to remind anyone of yet.


def main():
    readers = [Reader(name) for name in PEOPLE]
    Path("hr").mkdir()
    rows = [f"{name},{name}@example.com,{name},{group}\n" for name, group in PEOPLE.items()]
    Path("hr/staff.csv").write_text("name,address,folder,groups\n" + "".join(rows))

    rng, problems = random.Random(99), []
    senders = [threading.Thread(target=send_drafts, args=(n, problems)) for n in range(SENDERS)]
    for sender in senders:
        sender.start()
    while any(sender.is_alive() for sender in senders):
        reader = rng.choice(readers)
        for path in reader.unread():
            time.sleep(rng.random() * 0.002)
            reader.rename(path, rng.choice(["", "S"]))
    assert not problems, problems

    newest = write_draft("last", rng)
    subprocess.run(ERRATA + ["send", "last"], check=True)
    report = subprocess.run(ERRATA + ["report"], check=True, capture_output=True, text=True).stdout
    for reader, row in zip(readers, report.splitlines()[2:]):
        shown = [cell.strip() for cell in row.split("  ") if cell]
        assert shown[:2] == [reader.name, ", ".join(map(str, reader.versions)) or "-"], row
        assert len(reader.unread()) <= 1 and not list((reader.folder / "tmp").iterdir())
        for path in reader.unread():
            reader.rename(path, "S")
        mine = (None, PEOPLE[reader.name])
        assert reader.beliefs == {h: text for h, (group, text) in newest.items() if group in mine}
        assert all(path.read_bytes() == raw for path, raw in reader.opened.items())
    print(f"{sum(len(reader.opened) for reader in readers)} messages were opened")

    # Everyone has just opened their mail, so five reminds at once have three each to give.
    with open("last", "a") as draft:
        draft.write("## Parking\nBehind the shop.\n")
    subprocess.run(ERRATA + ["send", "last"], check=True)
    command = ERRATA + ["remind", "--days", "0"]
    runs = [subprocess.Popen(command, stdout=subprocess.PIPE, text=True) for _ in range(5)]
    output = "".join(run.communicate()[0] for run in runs)
    assert sum(map(int, re.findall(r"(\d+) reminded", output))) == 3 * len(readers), output
    for reader in readers:
        assert output.count(f"ask in person: {reader.name}\n") == 2 and len(reader.unread()) == 1

    # Resends at once, some of them killed, leave one whole copy, and touch nobody else's mail.
    asker, others = readers[0], readers[1:]
    had = [reader.unread() for reader in others]
    command = ERRATA + ["resend", "leave", asker.name]
    for _ in range(5):
        runs = [subprocess.Popen(command, stdout=subprocess.DEVNULL) for _ in range(4)]
        time.sleep(rng.random() * 0.02)
        runs[0].kill()
        assert runs[0].wait() in (0, -9) and all(run.wait() == 0 for run in runs[1:])
    subprocess.run(command, check=True)
    (fresh,) = asker.unread()
    message = email.message_from_bytes(fresh.read_bytes(), policy=email.policy.default)
    sections = re.findall(r"^## (.*)\n\n(.*)$", message.get_content(), re.MULTILINE)
    assert message["Subject"].startswith("Congés")
    assert dict(sections) == asker.beliefs | {"Parking": "Behind the shop."}
    assert all(path.read_bytes() == raw for path, raw in asker.opened.items())
    assert [reader.unread() for reader in others] == had
    report = subprocess.run(ERRATA + ["report"], check=True, capture_output=True, text=True).stdout
    assert report.count("yet to read (3 reminders)") == len(readers)


main()
