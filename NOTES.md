# Notes

## Open questions about the spec
- **Which renames mean "opened"?** Mail programs move a message from new/ to cur/ as soon as they list it, so that alone doesn't count. A message is unread while it has its delivered name in new/, or a Maildir name (`:2,`) without the flags S (seen), R (replied) and P (passed on). Any other rename counts as opening it, since removing an opened message is the worse mistake.
- **Is a message that's marked unread again still opened?** Yes, if any run, even a report, saw it opened. If none did, nothing in the folder tells it from an unread one, and it's swapped.
- **What if a section that someone has read stops applying to them,** because it was removed or narrowed, or they changed groups? They're told its heading and that it no longer applies, and none of its new text. Otherwise they'd go on following it.
- **What if a message disappears before any run saw it opened?** The person may or may not have read it. Nothing is sent until their sections change, and then they get the whole notice, which is right either way.

## Rules that must always hold
1. A message that I've opened is never removed or rewritten, and nor is any of my other mail.
2. Once the senders finish, I have at most one unread message for each notice.
3. What I've opened, together with that unread message, gives me the newest version of every section that applies to me.
4. A correction has only what changed since the version that I opened. If nothing changed for me, I get none.
5. I'm never sent the text of a section that doesn't apply to me.
6. Senders that run together, or are killed and run again, break none of these rules.
7. The report says that I opened a version only if I did.
