# Notes

## Rules that must always hold
1. A message that I've opened is never removed or rewritten, and nor is any of my other mail. That holds however often my folder changes.
2. Once the senders finish, I have at most one unread message for each notice, reminder or not.
3. What I've opened, together with that unread message, gives me the newest version of every section that applies to me.
4. A correction has only what changed since the version that I opened. If nothing changed for me, I get none.
5. I'm never sent the text of a section that doesn't apply to me.
6. Senders that run together, or are killed and run again, break none of these rules.
7. The report says that I opened a version only if I did. It never says that I opened a message that was left in a folder that's no longer mine.
8. A notice that's refused publishes nothing and changes nobody's mail.
9. However runs overlap, or are killed and run again, I'm never reminded when I'm up to date, within `--days` of my last message for that notice, or a fourth time running.
10. My fresh copy has every section that applies to me, and no other.
11. Resending to someone else never changes my mail.
12. If I'm `up to date`, nothing that I've opened is left uncorrected. That covers only messages that were sent to me. It doesn't cover one that I opened in my Maildir but that was sent to someone else, as when my name was mistyped, since nothing says who read it.
13. A copy that's opened in someone else's Maildir never changes what happens to mine. That covers only messages that were sent to me. My unread copy of someone else's message is kept as opened once they've opened their own, since it may be the very file that they opened, and rule 1 comes first.
14. errata never takes my unread message and leaves me without one that I need.

## Other rules

### Notices and versions
- A new subject, sender or order of sections makes a new version, but no correction. Line endings and trailing spaces make neither. When two senders publish at once, each gets its own version, and the later one is the newest.
- A line that looks like a mistyped heading is refused, so that a restricted section can't become part of the one above it. That includes a line of text that ends with what could be groups, such as `[hr]` or `[sic]` but not `[1]`, one that has both a heading's hashes and square brackets, unless they're a link's, a heading behind an invisible character or with full-width brackets, and any line with a Unicode line break in it, such as U+2028.
- A staff-list group is refused inside `()`, `{}` or `<>` in a heading that has no groups of its own, and inside `[]` in a section's text, unless it's a link, which is `]` followed at once by `(`, with a `)` later. The refusal gives the line and the group. Brackets can nest, can be full-width, and in a section's text can span lines. One with no partner encloses nothing.
- That group can be in any letter case, and has to be a whole word, which is a run of letters, digits, `.`, `-` and `_`, less any final full stops. So a group whose name ends with a full stop is never found.
- Only `send` refuses a notice. A version that's already published is delivered, whatever `send` would say of it now.
- A history is ahead of its saved notice if it has a message of a later version, even a withdrawn one, but not one that never left tmp/. Only a new version is refused for that.

### What counts as opened or deleted
- A message is unread while it has its delivered name in new/, or a Maildir name (`:2,`) without the flags S (seen), R (replied) and P (passed on). Any other rename that keeps the delivered name at the front counts as opening it, including a move to cur/ with no `:2,`.
- Once any run, even a report, has seen a message opened, it stays opened if it's marked unread again or deleted.
- A message that disappears before that counts as deleted. It isn't sent again until they're reminded, it's resent or their sections change, and then they get the whole notice.
- A missing message doesn't count as deleted if errata withdrew it, on anyone's behalf, or if it vanished while a sender was moving it. Nor does their latest, if no run saw it opened and either their Maildir has another unread message of that notice, whoever that was for, or another of theirs has just been withdrawn for someone else. Unless it was withdrawn on their own turn, they then need the whole notice, even if no section applies to them. Their latest is the last that wasn't withdrawn on their own turn.

### Swaps and corrections
- An unread message is swapped at each new version, even if that person's sections are the same, or it was filed in a subfolder or flagged as trash. The new one goes to the inbox.
- An unread message is withdrawn with no replacement if its change is undone, or if nothing in the notice applies to that person any more, unless a rule here gives them the whole notice.
- If a section that someone has read stops applying to them, because it was removed or narrowed or they changed groups, they're told its heading and that it no longer applies, and none of its new text.
- If a message turns up opened behind later opened ones, and they leave something in it uncorrected, its reader needs the whole notice, until they open or delete that. A whole notice corrects everything before it, and a correction that's unread or deleted corrects nothing.

### Changes of folder, and other people's messages
- If the staff list gives someone another folder, the messages that came along count as before. If their last one isn't there, and no run saw it opened, they get the whole notice again. The old folder is left as it is, unless it's now someone else's.
- After a change of folder, an opened message still counts as opened only if it's in the new one when a run for its notice can first list that. If it turns up there later, it counts again, whatever its flags. If the one that was left behind is the last that they'd read, they get the whole notice in place of any unread correction, even if they open that correction before it can be withdrawn.
- A message in a folder that the staff list gives to someone else is no longer its addressee's mail, so any sender, even a `resend`, withdraws it if it's unread. It's kept if a run saw it opened in that Maildir, or in its addressee's.
- A message that's seen opened in someone else's Maildir counts as opened in that Maildir only, whoever has it later. It also stays opened for the person who had that Maildir then, whatever folder they get next. What an earlier release saw counts in the Maildir of the history that has it, or everywhere if none does.
- If a message is withdrawn for someone else, and its addressee's next turn finds that they still have it, only a copy was withdrawn. `send`, `deliver` and `remind` give everyone that turn before they end, and `resend` doesn't.
- Someone who's taken off the staff list is no longer visited or reported, and their mail stays as it is.

### Failures
- A Maildir that's missing isn't created. That person fails, as does one whose Maildir keeps changing through 100 tries, or whose history is damaged.
- One person's failure holds up nobody else, and no other notice. The exception is that while any history of a notice is damaged, whoever has an unexpected unread message of it fails too, since that history may say that it was opened.
- A notice whose saved file is damaged doesn't hold up the others, though the exit code is then 2. A copy of that file under another name in notices/ counts as damaged.
- `resend` gives 2 for an unknown notice, someone who isn't on the staff list, and someone whom no section applies to, before their mail is looked at. For `resend` alone, a `--mail` that can't be opened is that person's failure, and gives 1.

### Reminders
- A day is 24 hours. A message's age comes from the time in its name, and counts from the end of that second. One that was later withdrawn or deleted still counts, and one that never left tmp/ doesn't. One that's dated in the future, or has no date, holds back every reminder but those of `--days 0`.
- A run reminds someone of a notice once at most, and not if they needed delivery, even if that only meant withdrawing a message. If it starts again for a new version or staff list, it doesn't remind someone whose turn has already failed, since their message may have arrived.
- A reminder goes to the inbox. A subject that already begins with `Reminder: ` gets one more. Someone who opens the old message first gets no reminder, and someone who deletes it as it's being withdrawn is reminded with the whole notice.
- Someone who's reminded while they're `deleted, perhaps unread` is owed the whole notice until they open it or delete it again, whatever later versions change. If the deleted message turns up opened, they're no longer owed it. If it turns up unread, it's withdrawn, and so is the reminder if they've read nothing and no section applies to them any more. A reminder of an unread message leaves nobody owed the whole notice.
- The count is for each person and notice, and takes in the reminders that reached their folder, even one that vanished while it was being delivered. A new version or a deletion doesn't restart it.
- If a `remind` or a `resend` is killed or fails after withdrawing the old message, the next sender sends an ordinary one, if they need it. A reminder or a fresh copy that never left tmp/ leaves nobody owed the whole notice.

### Fresh copies
- A fresh copy goes to the inbox, even if they open the old message first. They're owed the whole notice until they open or delete the copy, or a message that took its place, so each new version comes whole even if none of their sections changed. That holds even if an earlier message turns up opened, or no section applies to them any more.
- Sending a copy leaves the count of reminders as it was, even if the message that it replaces was no longer needed. Once it's delivered, a copy or a reminder is a message like any other. So someone who had read everything, and deletes their copy unread, is `deleted, perhaps unread`.
- If their folder has just been someone else's, that person is noted as having moved, but is sent nothing. So if the staff list is put back, the next sender replaces a message that the `resend` withdrew.
