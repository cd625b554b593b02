# Notes

## Open questions about the spec
- Does rule 12 cover a message that I opened in my Maildir, but that was sent to someone else, as when my name was mistyped? I took it not to, since nothing says who read it. If its change is then undone before I open a message of my own, I'm `up to date` and never told.
- Does rule 13 cover my unread copy of someone else's message, once they've opened their own? I took it not to. It's kept as opened, since it may be the very file that they opened and marked unread, and rule 1 comes first.

## Rules that must always hold
1. A message that I've opened is never removed or rewritten, and nor is any of my other mail. That holds however often my folder changes.
2. Once the senders finish, I have at most one unread message for each notice, reminder or not.
3. What I've opened, together with that unread message, gives me the newest version of every section that applies to me.
4. A correction has only what changed since the version that I opened. If nothing changed for me, I get none.
5. I'm never sent the text of a section that doesn't apply to me.
6. Senders that run together, or are killed and run again, break none of these rules.
7. The report says that I opened a version only if I did. It never says that I opened a message that was left in a folder that's no longer mine.
8. A notice that's refused publishes nothing and changes nobody's mail.
9. However runs overlap, or are killed and run again, I'm never reminded when I'm up to date, within `--days` of my last message for that notice, or a fourth time running.
10. My fresh copy has every section that applies to me, and no other.
11. Resending to someone else never changes my mail.
12. If I'm `up to date`, nothing that I've opened is left uncorrected.
13. A copy that's opened in someone else's Maildir never changes what happens to mine.
14. errata never takes my unread message and leaves me without one that I need.

## Other rules
- A message is unread while it has its delivered name in new/, or a Maildir name (`:2,`) without the flags S (seen), R (replied) and P (passed on). Any other rename that keeps the delivered name at the front counts as opening it, including a move to cur/ with no `:2,`.
- A message that's marked unread again stays opened, if any run, even a report, saw it opened. If none did, nothing tells it from an unread one, and it's swapped.
- If a section that someone has read stops applying to them, because it was removed or narrowed or they changed groups, they're told its heading and that it no longer applies, and none of its new text.
- A message that disappears before any run saw it opened isn't sent again until they're reminded, it's resent or their sections change, and then they get the whole notice. If that change is undone while it's unread, it's withdrawn, unless they're owed the whole notice.
- A missing message doesn't count as deleted if errata withdrew it, on anyone's behalf. Nor does their latest, if no run saw it opened and their Maildir has another unread message of that notice, whoever that was for, or another of theirs has just been withdrawn for someone else. They then need the whole notice, even if no section applies to them. Their latest is the last that wasn't withdrawn on their own turn.
- If a message is withdrawn for someone else, and its addressee's next turn finds that they still have it, only a copy was withdrawn. `send`, `deliver` and `remind` give everyone that turn before they end, and `resend` doesn't.
- Only the inbox and Maildir++ subfolders are searched. An unread message that's filed anywhere else, such as Archive/cur, or left in a tmp/, counts as deleted. It stays there, and its reader gets the next version as well.
- A name is one person for good, and their history stays with it. So a newcomer needs a new name, and not a leaver's.
- An unread message is swapped at each new version, even if that person's sections are the same.
- An unread message is withdrawn with no replacement if the change is undone, or if nothing in the notice applies to that person any more. The exception is someone who's owed the whole notice, or needs it by a rule here.
- A new subject, sender or order of sections makes a new version, but no correction. Line endings and trailing spaces make neither.
- When two senders publish at once, each gets its own version, and the later one is the newest.
- An unread message that was filed in a subfolder or flagged as trash is swapped too, and the new one goes to the inbox.
- If a message turns up opened behind later opened ones, and they leave something in it uncorrected, its reader needs the whole notice, until they open or delete that. Messages count in the order that they were sent, a whole notice corrects everything before it, and a correction that's unread or deleted corrects nothing.
- A name that doesn't begin with the delivered one is wholly new. The file is then other mail, and the message counts as deleted.
- A message that vanishes while a sender is moving it may never have arrived, so the whole notice is sent again.
- If the staff list gives someone another folder, the letters that came along count as before. If their last one isn't there, and no run saw it opened, they get the whole notice again. The old folder is left as it is, unless it's now someone else's.
- After a change of folder, an opened message still counts as opened only if it's in the new one when a run for its notice can first list that. Otherwise the report leaves it out. If it turns up in their folder later, it counts again, whatever its flags. With no change of folder, deleting an opened message loses nothing.
- If the message that was left behind is the last that they'd read, they get the whole notice again, in place of any unread correction. They still get it if they open that correction before it can be withdrawn.
- In a folder that's now someone else's, an unread message is withdrawn. One that's marked unread again is kept if a run saw it opened in that Maildir, or in its addressee's. To tell which, every history of that notice is read whenever an unread message turns up where it isn't expected. If one is damaged, the person who has that folder fails too.
- A message that's seen opened in someone else's Maildir counts as opened in that Maildir only, whoever has it later. A Maildir is the same one if it has the same folder on the staff list, or was renamed. It also stays opened for the person who had that Maildir then, whatever folder they get next. What an earlier release saw counts in the Maildir of the history that has it, or everywhere if none does.
- A message is no longer its addressee's mail once the staff list gives its folder to someone else. So resending to that person withdraws it, if it's unread.
- Someone who's taken off the staff list is no longer visited or reported, and their mail stays as it is.
- A Maildir that's missing isn't created. That person fails, as does one whose Maildir keeps changing through 100 tries.
- One person's failure holds up nobody else, but for that damaged history, and no other notice. Nor does a notice whose saved file is damaged hold up the others, though the exit code is then 2. A copy of that file under another name in notices/ counts as damaged.
- A line that looks like a mistyped heading is refused, so that a restricted section can't become part of the one above it. That includes a line of text that ends with what could be groups, such as `[hr]` or `[sic]` but not `[1]`, one that has both a heading's hashes and square brackets, unless they're a link's, a heading behind an invisible character or with full-width brackets, and any line with a Unicode line break in it, such as U+2028.
- Only `send` refuses a notice. A version that's already published is delivered, whatever `send` would say of it now.
- Only a new version is refused because someone's history is ahead of the saved notice. A letter that never left tmp/ doesn't count for that, and nor does a history that can't be read. If the notice's file is missing, `send` starts another notice of that name.
- A group in brackets is refused as README.md says. Brackets can nest, can be full-width, and in a section's text can span lines. One with no partner encloses nothing. A link is `]` followed at once by `(`, with a `)` later. A group whose name ends with a full stop is never a whole word.

## Other rules for reminders
- `remind` does all that `deliver` does. Someone is due a reminder if the report would say `yet to read` or `deleted, perhaps unread`, and no message of that notice was delivered to them in the last N × 24 hours. N is from 0 to 365, and is 7 unless given.
- A message's age comes from the time in its name, and counts from the end of that second. One that was later withdrawn or deleted still counts, and one that never left tmp/ doesn't. One that's dated in the future, or has no date, holds back every reminder but those of `--days 0`.
- A run reminds someone of a notice once at most, and not if they needed delivery, even if that only meant withdrawing a message. If it starts again for a new version or staff list, it doesn't remind someone whose turn has already failed, since their message may have arrived.
- A reminder is a new message in the inbox, in place of the unread one, with the same text and `Reminder: ` before its subject. A notice whose own subject begins that way gets one more. Someone who opens the old one first gets none. If a run is killed or fails after withdrawing the old one, the next sends an ordinary message.
- Someone who deleted theirs, even as it was being withdrawn, is reminded with the whole of the newest version. They're then owed the whole notice until they open it or delete it again, whatever later versions change. If the deleted message turns up opened, they're no longer owed it. If it turns up unread, it's withdrawn, and so is the reminder if they've read nothing and no section applies to them any more.
- That's only for someone who's reminded while the report says `deleted, perhaps unread`. Someone who deleted one version, was sent the next, and was reminded of that unread one isn't owed the whole notice.
- Only `remind` sends reminders. Once it's delivered, a reminder is a message like any other.
- Each person has a count, for each notice, of the reminders that reached their folder. One that vanished while it was being delivered counts. At three they're left alone, and named in an `ask in person` line whenever they're due.
- The count starts again when they first open one of their messages of that notice, when their latest is withdrawn and they need no other, or when their folder changes. A new version or a deletion doesn't restart it.

## Other rules for fresh copies
- `resend` puts an ordinary whole notice of the newest version in one person's inbox, in place of any unread message. They get it whatever they've had, even if they open the old one first.
- They're then owed the whole notice until they open or delete the copy, or a message that took its place. That holds even if an earlier message turns up opened, or no section applies to them any more.
- Someone who had read everything, and deletes their fresh copy unread, is `deleted, perhaps unread`. So they can be reminded, and their next change brings the whole notice.
- A copy that never left tmp/ leaves nobody owed it. If a `resend` is killed or fails after withdrawing the old message, the next sender sends what they'd otherwise need.
- Sending a copy leaves the count of reminders as it was, even if the message that it replaces was no longer needed. After that it's a message like any other: it holds back reminders for `--days`, they can be reminded of it, and opening it restarts the count.
- If their folder has just been someone else's, that person is noted as having moved, as on any run, but is sent nothing. So if the staff list is put back, the next sender replaces a message that the `resend` withdrew.
- An unknown notice, someone who isn't on the staff list, and someone whom no section applies to are refused with 2, before their mail is looked at. For `resend` alone, a `--mail` that can't be opened is that person's failure, and gives 1.
