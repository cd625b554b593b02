// The words of a letter, and its form as a mail message.
import smtp
import ./changes { Changes }
import ./history { Letter }
import ./notice { View }
import ./plan { Versions }

// `base` is the letter that this one corrects, or none if it's the whole notice.
pub fn write(
  letter: Letter,
  base: Letter?,
  versions: Versions,
  to: smtp.Address,
  now: Moment,
) -> Text {
  source = versions[letter.version - 1]
  view = plan.view_after(letter, versions)
  from = smtp.Address.parse(source.sender_address) else fail smtp.MessageError.invalid_header
  var mail = smtp.Mail {
    sender: smtp.Mailbox { name: source.sender_name, address: from },
    to: [smtp.Mailbox { name: "", address: to }],
    subject: "{source.subject} (version {letter.version})",
    text: "",
    headers: [smtp.Header { name: "Auto-Submitted", value: "auto-generated" }],
    message_id: message_id(letter),
  }

  if base is some(opened) {
    differences = changes.between(plan.view_after(opened, versions), view)
    mail.subject = "Correction: {mail.subject}"
    mail.text = correction_text(differences, opened.version, letter.version)
    mail.headers.push(smtp.Header { name: "In-Reply-To", value: "<{message_id(opened)}>" })
  } else {
    mail.text = whole_text(view, letter.version)
  }

  // The id is only for the boundaries between parts, and a letter has one part.
  var written = ""
  mail.write(now, "errata-letter", edit written)
  written.replace("\r\n", "\n")  // A Maildir's files have Unix line endings.
}

fn message_id(letter: Letter) -> Text { "{letter.name}@errata.invalid" }

fn whole_text(view: View, version: Int) -> Text {
  var paragraphs = List<Text>()
  if version > 1 {
    paragraphs.push("This is version {version} of this notice. It replaces any earlier one.")
  }

  if view.is_empty() { paragraphs.push("No part of it applies to you now.") }
  for heading, text in view { paragraphs.push("## {heading}\n\n{text}") }
  paragraphs.join("\n\n") + "\n"
}

fn correction_text(differences: Changes, opened: Int, version: Int) -> Text {
  var text = if opened == version {
    "Different parts of this notice apply to you now.\n"
  } else {
    "You opened version {opened} of this notice, and it's now at version {version}.\n"
  }

  text.add("Only the sections below have changed for you.\n")
  for heading, change in differences {
    text.add(match change {
      :added(now) => "\n## New: {heading}\n\n{now}\n"
      :reworded(was, now) => "\n## Changed: {heading}\n\n{now}\n\nIt used to say:\n{quoted(was)}\n"
      :dropped => "\n## No longer applies to you: {heading}\n"
    })
  }

  text
}

fn quoted(text: Str) -> Text {
  text.lines().map(line => if line.is_empty() { ">" } else { "> {line}" }).join("\n")
}
