# Reviews

## 2027-01-09, at f69dbe1

Three bugs, each seen in the built program. Every case starts from README.md's example, with Ann and Bo, leave.txt and nothing sent yet. Every command in these three exits with 0, unless it says otherwise.

### 1. errata takes my unread message, leaves me none, and reports that I deleted it
**Input.** `send leave.txt`. Nobody touches their mail. Then any one of these, followed by `deliver` and `report`:

- **A wrong staff list, stopped with Ctrl-C.** Swap Ann's and Bo's folders in staff.csv, run `deliver`, interrupt it after Bo's turn and before Ann's, and put the list back. To get that order every time, run `flock hr/people/ann sleep 2 &` and then `timeout -s INT 1 errata … deliver`. A larger staff needs no such help: with 1,000 people's folders reversed and a SIGINT after about 0.1 s, 93 people ended with an empty inbox.
- **A mistyped name.** Change `ann` to `anne` in the name column, run `deliver`, and change it back.
- **A missing row.** Leave out Ann's row and give Bo her folder, run `resend leave bo`, and put the list back.

**Right answer.** Ann has one unread message for version 1, and is `yet to read`. She has opened and deleted nothing. SPEC.md has her unread message lead to the newest version once senders finish, and so do rules 3 and 6 in NOTES.md. README.md says to run `deliver` after editing the staff list or after a kill. For the third case, NOTES.md also says that "if the staff list is put back, the next sender replaces a message that the `resend` withdrew".

**What it did.** Ann's Maildir is empty, and the report says `ann  -  -  deleted, perhaps unread`. `deliver` printed only counts, such as `1 swapped, 1 withdrawn`, and sent her nothing.

### 2. The report says that I opened a notice when someone else opened a copy
**Input.** `send leave.txt`. Ann's mail is copied for Bo, who's covering for her, and he opens his copy. Hers stays in mail/ann/new, untouched, and the staff list never changes.

```sh
mkdir -p mail/bo/.Ann/tmp mail/bo/.Ann/new mail/bo/.Ann/cur
for f in mail/ann/new/*; do cp "$f" "mail/bo/.Ann/cur/${f##*/}:2,S"; done
```

Run `report` twice. Then change 20 days to 25, and `send` again.

**Right answer.** Ann is `yet to read` with nothing opened (rule 7: "The report says that I opened a version only if I did"). The second `send` swaps her message, so that she has one unread (SPEC.md, and rule 2).

**What it did.** The first report is right. The second says `ann  1  -  up to date`. The second `send` leaves her with two unread messages: the outdated version 1, and a correction that begins "You opened version 1 of this notice".

A move by copying does the same. After the first `send`, run `cp -a mail/ann mail/ann2`, and give Ann the folder ann2 and a newcomer the folder ann. The newcomer opens the message there. After `deliver`, the report has Ann as `up to date`, while her own copy is unread in mail/ann2/new.

### 3. After a restore from backup, mail is lost or a correction never goes out, with no warning
README.md tells the owner to keep backups of the office.

- **The whole office.** `send leave.txt`, `cp -a hr bak`, `remind --days 0`, put bak in hr's place, and `deliver`. **Right answer:** each still has one unread message (rule 3), or the run fails and says why. **What it did:** it printed `2 withdrawn` and emptied both inboxes, and the report has both as `deleted, perhaps unread`.
- **Only the notice's file,** as one would after it's damaged. Send 20 days, back up hr/notices/leave.json, and send 25 days, which Ann opens. Restore that file, and send 30 days. **Right answer:** both hear of 30 days (rule 3), or both still fail, as they do with exit code 1 between the restore and that `send`. **What it did:** it printed `leave, version 2: 2 unchanged`. Both mailboxes say 25 days, nobody is sent 30, and the report has Ann as `up to date`.

### For the owner to decide
I tried each of these. README.md or NOTES.md allows or admits them, but they could hurt.

- **A restriction can miss without a warning.** `## Pay (depot-only)` and `## Pay 【depot】` are accepted, and restrict nothing. A `## ` line inside a fenced block in a restricted section starts a new section, so the rest of that text went to Bo.
- **A mistyped folder loses records, even if it doesn't exist.** One `report` with the typo is enough. Once it's mended, someone who had opened their message and then deleted it is no longer shown as having opened it, and is sent it again. Someone at `ask in person` is reminded again from a count of 0.
- **Mail that's delivered to a wrong folder stays there,** restricted sections and all, unless that folder is given to someone on the staff list.
- **A fresh copy can hide that a section has stopped applying.** Ann opens version 1 and leaves the depot. `resend` replaces her unread "No longer applies to you: Cover" with a whole version 1, which neither mentions Cover nor says that it replaces anything. She's then `up to date`.
- **Someone who has opened the newest version can be reminded.** That happens if they delete a fresh copy unread (NOTES.md's first question). It also happens if they delete a reminder, and the original then turns up opened.
- **An unread copy of someone else's message is deleted from my folders.** That's so for `resend` after the folders are swapped (NOTES.md's second question). It's also so for `deliver`, with an unread copy in Bo's `.Ann` as in bug 2, though no folder changed hands.
- **Only file names are seen.** A message that's opened and deleted between runs is `deleted, perhaps unread`. One that's opened and marked unread between runs is swapped. One that's given a new name, or filed in Archive/new, stays beside its replacement, so there are two unread.
- **Being "owed the whole notice" has an exception that NOTES.md doesn't give.** Ann has read nothing and is reminded after deleting, the original turns up unread, and no section applies to her any more. Both messages are withdrawn, and she's sent nothing.

### Tried, and found right
- Ten senders at once, mixing `send`, `remind`, `resend` and `report`, with about a third killed, against two renaming readers.
- Long, non-ASCII, quoted and `=?…?=` subjects, sender names and bodies, read back with Python's mail parser.
- Staff lists that are empty, have a BOM and CRLF, or have missing, extra or repeated columns. Names such as `help`, `none` and `007`. A notice from a pipe. Histories and notices cut short. `resend`'s exit codes.
- Links in a Maildir, and file and subfolder names that aren't UTF-8.
- 50,000 sections, a 5 MB line of brackets, 500 versions for 1,000 people, and 5,000 people who all change folders. None took over 6 s.

## 2027-01-09, a second look, at 8ea5192

Four more bugs, each seen in the built program. The code hasn't changed since the review above, and I didn't repeat its cases. Unless it says otherwise, every case starts from README.md's example with nothing sent yet, and every command exits with 0.

### 4. After mail is moved or restored, errata takes my only message and sends no other
It ends as bugs 1 and 3 do, but the staff list is right, the office is untouched, and nothing is killed.

**Input.** `send leave.txt`. Nobody opens or deletes anything. Then any one of these, followed by `deliver` and `report`:

- **The mail moves after the staff list does.** Make an empty Maildir ann2, give it to Ann in staff.csv, and `deliver`. Then put her real mail in its place, with `rm -r mail/ann2; mv mail/ann mail/ann2`.
- **The mail is restored from a backup.** `cp -a mail bak`, change 20 days to 25, `send`, and put bak in mail's place.
- **One run had another `--mail`.** `cp -a mail trial`, change 20 days to 25, and `send` with `--mail trial`, and then with `--mail mail`. Empty Maildirs that stand in for the real ones during one `send` do the same.

**Right answer.** Ann has one unread message for the newest version (SPEC.md, and rule 3). In the first case she already had it before that last `deliver`. errata can't tell a message that vanished from one that she deleted, but it needn't destroy the one that she still has. NOTES.md withdraws a message with no replacement only "if the change is undone, or if nothing in the notice applies to that person any more".

**What it did.** It printed `1 withdrawn, 1 unchanged` in the first case, and `2 withdrawn` after the restore. Each time Ann's Maildir ended empty, and the report said `deleted, perhaps unread`. In the third case, someone who had opened version 1 got no correction: the real `send` counted her as `unchanged`.

### 5. A message that's opened by adding to the front or middle of its name is deleted
**Input.** `send leave.txt`. Ann marks hers as opened, and then `deliver` runs, with no new version.

```sh
for f in mail/ann/new/*; do mv "$f" "mail/ann/new/read-${f##*/}"; done
```

Putting `-seen` before `.errata` does the same. The usual Maildir programs don't rename that way, but SPEC.md says only that readers "mark messages as opened by renaming them".

**Right answer.** The file stays. NOTES.md says that "any other rename counts as opening it", and an opened message is never removed (SPEC.md, and rule 1). If this is instead "a wholly new name", then it's her other mail, which rule 1 protects too.

**What it did.** It printed `1 withdrawn`, deleted the file, and sent nothing. The report says `deleted, perhaps unread`. Renamed to `cur/read-…:2,S`, the file is kept, but the report says the same.

### 6. I'm "up to date" though the last that I was told of a section is wrong
**Input.** This needs a copy of Ann's mail that's synced back under the same names, as from a laptop that was offline.

1. `send leave.txt`, which Ann opens. Change 20 days to 25, and `send`.
2. Copy her unread correction out of the Maildir, with `mkdir laptop; cp mail/ann/new/* laptop`.
3. Change 25 back to 20, reword Cover, and `send`. She opens that correction, which has only Cover.
4. The copy comes back opened: move it to mail/ann/cur, with `:2,S` after its name.
5. `deliver`, and `report`.

**Right answer.** She's told that the allowance is 20 days again (rule 3). errata does tell her if version 3's correction is still unread at step 4.

**What it did.** It printed `2 unchanged`, and the report says `ann  1, 2, 3  -  up to date`. Her three messages say 20 days, "Changed: 25 days", and nothing about it.

### 7. One damaged history makes a run take minutes
**Input.** `send` to 5,000 people and one more, zed. Take zed off the staff list, and cut his history short with `truncate -s 10 hr/people/zed/*`. Give everyone the next row's folder, and run `report`.

**Right answer.** NOTES.md lets those people fail, but that should take seconds. With zed's history whole, the same report took 3 s.

**What it did.** It took 121 s to exit with 1, and gave the same error for everyone. The time grows as the square of the staff. With one damaged history, `deliver` after bug 4's restore took 5 s for 1,000 people, and 22 s for 2,000.

### More for the owner to decide
I tried each of these too.

- **A staff list that's still being written is taken as whole.** An export rewrote staff.csv during a `send` to 3,002 people, and paused halfway. `send` printed `1499 swapped` and exited with 0, and 1,503 people kept the old version. README.md does say to run `deliver` after editing the list.
- **Stray quotes can drop people without a warning.** With an extra column of notes, `"6 ft` in Ann's row and `5 ft 2"` in Bo's make one cell, which is valid CSV. Bo gets nothing.
- **A message can be unreadable, and count as delivered.** If mail/ann is root's, and only its tmp, new and cur are Ann's, her message is root's with mode 640.
- **One reader can slow a run, and fill the office.** 40,000 empty files in Ann's cur/, named like opened messages with the tag from her own, made a `send` to two people take 28 s. They left 40,000 folders in hr/strays.
- **Two notices in one file go out as one.** The second's headers become text of the first's last section.
- **A trailing no-break space makes a correction,** whose old and new text look the same.
- **A kill can leave a count of reminders running.** Someone has had three reminders of a correction, the change is undone, and `send` is killed just after withdrawing their message. If `resend` comes before the next `deliver`, they stay at `3 reminders`, and get none for the copy. Without the kill, the count starts again.

### Tried, and found right
- 1,000 random histories of 45 steps, checked against a model of my own that goes by the messages' words. They mixed `send`, `deliver`, `remind` and `resend` with changes of group and folder, leaving and rejoining the list, and messages that are opened, marked unread, or filed out of sight and brought back.
- 1,500 notices with odd addresses, senders, subjects and text. Each was refused with 2 or delivered with its text whole.
- Running out of open files, a write that's cut short by a limit on file size, and SIGINT, SIGTERM and SIGHUP during a `send`. The next `deliver` put everything right.
- A pipe in place of cur/, linked `--office` and `--mail` folders, paths with `..`, drafts in Latin-1 and UTF-16, and a delivered message as a draft. A staff.csv that links out of the office is refused.
- 40 notices for 500 people: `report` took 3 s, and 20,000 reminders took 33 s.

Neither review has run errata as a user other than root.

## Since then
Bugs 1 to 6 were fixed on 2027-01-09, within the limits that README.md gives. Bug 7 is still open.
