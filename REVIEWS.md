# Reviews

## 2027-01-09, at f69dbe1

Three bugs, each seen in the built program. Every case starts from README.md's example, with Ann and Bo, leave.txt and nothing sent yet. Every command in these three exits with 0, unless it says otherwise.

### 1. errata takes my unread message, leaves me none, and reports that I deleted it
**Input.** `send leave.txt`. Nobody touches their mail. Then any one of these, followed by `deliver` and `report`:

- **A wrong staff list, stopped with Ctrl-C.** Swap Ann's and Bo's folders in staff.csv, run `deliver`, interrupt it after Bo's turn and before Ann's, and put the list back. To get that order every time, run `flock hr/people/ann sleep 2 &` and then `timeout -s INT 1 errata … deliver`. A larger staff needs no such help: with 1,000 people's folders reversed and a SIGINT after about 0.1 s, 93 people ended with an empty inbox.
- **A mistyped name.** Change `ann` to `anne` in the name column, run `deliver`, and change it back.
- **A missing row.** Leave out Ann's row and give Bo her folder, run `resend leave bo`, and put the list back.

**Right answer.** Ann has one unread message for version 1, and is `yet to read`. She has opened and deleted nothing. SPEC.md has her unread message lead to the newest version once senders finish, and so do rules 3 and 6 in NOTES.md. README.md says to run `deliver` after editing the staff list or after a kill. For the third case, NOTES.md also says that "if the staff list is put back, the next sender replaces a message that the `resend` withdrew".

**What it did.** Ann's Maildir is empty, and the report says `ann  -  -  deleted, perhaps unread`. `deliver` printed only counts, such as `1 swapped, 1 withdrawn`, and sent her nothing.

### 2. The report says that I opened a notice when someone else opened a copy
**Input.** `send leave.txt`. Ann's mail is copied for Bo, who's covering for her, and he opens his copy. Hers stays in mail/ann/new, untouched, and the staff list never changes.

```sh
mkdir -p mail/bo/.Ann/tmp mail/bo/.Ann/new mail/bo/.Ann/cur
for f in mail/ann/new/*; do cp "$f" "mail/bo/.Ann/cur/${f##*/}:2,S"; done
```

Run `report` twice. Then change 20 days to 25, and `send` again.

**Right answer.** Ann is `yet to read` with nothing opened (rule 7: "The report says that I opened a version only if I did"). The second `send` swaps her message, so that she has one unread (SPEC.md, and rule 2).

**What it did.** The first report is right. The second says `ann  1  -  up to date`. The second `send` leaves her with two unread messages: the outdated version 1, and a correction that begins "You opened version 1 of this notice".

A move by copying does the same. After the first `send`, run `cp -a mail/ann mail/ann2`, and give Ann the folder ann2 and a newcomer the folder ann. The newcomer opens the message there. After `deliver`, the report has Ann as `up to date`, while her own copy is unread in mail/ann2/new.

### 3. After a restore from backup, mail is lost or a correction never goes out, with no warning
README.md tells the owner to keep backups of the office.

- **The whole office.** `send leave.txt`, `cp -a hr bak`, `remind --days 0`, put bak in hr's place, and `deliver`. **Right answer:** each still has one unread message (rule 3), or the run fails and says why. **What it did:** it printed `2 withdrawn` and emptied both inboxes, and the report has both as `deleted, perhaps unread`.
- **Only the notice's file,** as one would after it's damaged. Send 20 days, back up hr/notices/leave.json, and send 25 days, which Ann opens. Restore that file, and send 30 days. **Right answer:** both hear of 30 days (rule 3), or both still fail, as they do with exit code 1 between the restore and that `send`. **What it did:** it printed `leave, version 2: 2 unchanged`. Both mailboxes say 25 days, nobody is sent 30, and the report has Ann as `up to date`.

### For the owner to decide
I tried each of these. README.md or NOTES.md allows or admits them, but they could hurt.

- **A restriction can miss without a warning.** `## Pay (depot-only)` and `## Pay 【depot】` are accepted, and restrict nothing. A `## ` line inside a fenced block in a restricted section starts a new section, so the rest of that text went to Bo.
- **A mistyped folder loses records, even if it doesn't exist.** One `report` with the typo is enough. Once it's mended, someone who had opened their message and then deleted it is no longer shown as having opened it, and is sent it again. Someone at `ask in person` is reminded again from a count of 0.
- **Mail that's delivered to a wrong folder stays there,** restricted sections and all, unless that folder is given to someone on the staff list.
- **A fresh copy can hide that a section has stopped applying.** Ann opens version 1 and leaves the depot. `resend` replaces her unread "No longer applies to you: Cover" with a whole version 1, which neither mentions Cover nor says that it replaces anything. She's then `up to date`.
- **Someone who has opened the newest version can be reminded.** That happens if they delete a fresh copy unread (NOTES.md's first question). It also happens if they delete a reminder, and the original then turns up opened.
- **An unread copy of someone else's message is deleted from my folders.** That's so for `resend` after the folders are swapped (NOTES.md's second question). It's also so for `deliver`, with an unread copy in Bo's `.Ann` as in bug 2, though no folder changed hands.
- **Only file names are seen.** A message that's opened and deleted between runs is `deleted, perhaps unread`. One that's opened and marked unread between runs is swapped. One that's given a new name, or filed in Archive/new, stays beside its replacement, so there are two unread.
- **Being "owed the whole notice" has an exception that NOTES.md doesn't give.** Ann has read nothing and is reminded after deleting, the original turns up unread, and no section applies to her any more. Both messages are withdrawn, and she's sent nothing.

### Tried, and found right
- Ten senders at once, mixing `send`, `remind`, `resend` and `report`, with about a third killed, against two renaming readers.
- Long, non-ASCII, quoted and `=?…?=` subjects, sender names and bodies, read back with Python's mail parser.
- Staff lists that are empty, have a BOM and CRLF, or have missing, extra or repeated columns. Names such as `help`, `none` and `007`. A notice from a pipe. Histories and notices cut short. `resend`'s exit codes.
- Links in a Maildir, and file and subfolder names that aren't UTF-8.
- 50,000 sections, a 5 MB line of brackets, 500 versions for 1,000 people, and 5,000 people who all change folders. None took over 6 s.
