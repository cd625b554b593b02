// The words of a letter, and its form as a mail message.
import smtp
import ./changes { Changes }
import ./history { Letter }
import ./notice { View }
import ./plan { Versions, text_for }

// `base` is the letter that this one corrects, or none if it's the whole notice.
pub fn write(
  letter: Letter,
  base: Letter?,
  versions: Versions,
  to: smtp.Address,
  now: Moment,
) -> Text {
  // A whole notice is written from exactly the sections that are meant for the letter's groups.
  claim before whole_text(view, _) {
    base is none
      and every heading: Text { view.get(heading) == text_for(letter, versions, heading) }
  }

  // A correction is written from exactly what changed in those since the letter that it builds on.
  claim before correction_text(differences, _, _) {
    base is some(opened) and every heading: Text {
      match (text_for(opened, versions, heading), text_for(letter, versions, heading)) {
        (none, none) => not differences.has(heading)
        (none, some(text)) => differences.get(heading) == :added(text)
        (some(_), none) => differences.get(heading) == :dropped
        (some(was), some(text)) => if was == text {
          not differences.has(heading)
        } else {
          differences.get(heading) == :reworded(was, text)
        }
      }
    }
  }

  // The message is that mail, with Unix line endings.
  claim if succeeds {
    any smtp.Mail.write(_, _, _, written) returned _ { result == written.replace("\r\n", "\n") }
  }

  // That's the whole body, and it's addressed to one person.
  claim before smtp.Mail.write(mail) {
    (last whole_text returned mail.text or last correction_text returned mail.text)
      and mail.html is none
      and mail.attachments.is_empty()
      and mail.to.size == 1
      and mail.to[0].address == to
  }

  source = versions[letter.version - 1]
  view = plan.view_after(letter, versions)
  from = smtp.Address.parse(source.sender_address) else fail smtp.MessageError.invalid_header
  var mail = smtp.Mail {
    sender: smtp.Mailbox { name: source.sender_name, address: from },
    to: [smtp.Mailbox { name: "", address: to }],
    subject: "{source.subject} (version {letter.version})",
    text: "",
    headers: [smtp.Header { name: "Auto-Submitted", value: "auto-generated" }],
    message_id: message_id(letter),
  }

  if base is some(opened) {
    differences = changes.between(plan.view_after(opened, versions), view)
    mail.subject = "Correction: {mail.subject}"
    mail.text = correction_text(differences, opened.version, letter.version)
    mail.headers.push(smtp.Header { name: "In-Reply-To", value: "<{message_id(opened)}>" })
  } else {
    mail.text = whole_text(view, letter.version)
  }

  if letter.reminder is not none { mail.subject = "Reminder: {mail.subject}" }

  // The id is only for the boundaries between parts, and a letter has one part.
  var written = ""
  mail.write(now, "errata-letter", edit written)
  written.replace("\r\n", "\n")  // A Maildir's files have Unix line endings.
}

// Whether a letter's version is the same in both lists, apart from other people's sections.
spec fn looks_alike(letter: Letter, versions: Versions, others: Versions) -> Bool {
  versions.get(letter.version - 1) is some(one)
    and others.get(letter.version - 1) is some(other)
    and identical(one.view(letter.groups), other.view(letter.groups))
    and one.subject == other.subject
    and one.sender_name == other.sender_name
    and one.sender_address == other.sender_address
}

// Not one byte of a message, even in a header, depends on a section that's for someone else.
pub proof fn other_sections_leave_no_trace(
  letter: Letter,
  base: Letter?,
  versions: Versions,
  others: Versions,
  to: smtp.Address,
  now: Moment,
) {
  require looks_alike(letter, versions, others)
  require if base is some(opened) { looks_alike(opened, versions, others) }

  claim if write(letter, base, versions, to, now) returns one
      and write(letter, base, others, to, now) returns other {
    one == other
  }
}

fn message_id(letter: Letter) -> Text { "{letter.name}@errata.invalid" }

fn whole_text(view: View, version: Int) -> Text {
  claim every heading, text in view { result.contains("## {heading}\n\n{text}") }

  var paragraphs = List<Text>()
  if version > 1 {
    paragraphs.push("This is version {version} of this notice. It replaces any earlier one.")
  }

  if view.is_empty() { paragraphs.push("No part of it applies to you now.") }
  for heading, text in view { paragraphs.push("## {heading}\n\n{text}") }
  paragraphs.join("\n\n") + "\n"
}

fn correction_text(differences: Changes, opened: Int, version: Int) -> Text {
  claim every heading, change in differences {
    match change {
      :added(now) => result.contains("\n## New: {heading}\n\n{now}\n")
      :reworded(_, now) => result.contains("\n## Changed: {heading}\n\n{now}\n")
      :dropped => result.contains("\n## No longer applies to you: {heading}\n")
    }
  }

  var text = if opened == version {
    "Different parts of this notice apply to you now.\n"
  } else {
    "You opened version {opened} of this notice, and it's now at version {version}.\n"
  }

  text.add("Only the sections below have changed for you.\n")
  for heading, change in differences {
    text.add(match change {
      :added(now) => "\n## New: {heading}\n\n{now}\n"
      :reworded(was, now) => "\n## Changed: {heading}\n\n{now}\n\nIt used to say:\n{quoted(was)}\n"
      :dropped => "\n## No longer applies to you: {heading}\n"
    })
  }

  text
}

fn quoted(text: Str) -> Text {
  text.lines().map(line => if line.is_empty() { ">" } else { "> {line}" }).join("\n")
}
