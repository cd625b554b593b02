const headers = "Notice: leave\nSubject: Leave\nFrom: Human Resources <hr@example.com>\n"

fn sent(version: Int, groups: List<notice.Name> = []) -> Letter {
  Letter { name: "letter{version}", version, groups, fate: :opened }
}

fn written(letter: Letter, base: Letter?) -> Text {
  versions: Versions = [
    notice.parse("{headers}## Days\n20\n\nor so\n## Hours\n9 to 5\n## Keys\nAsk.\n"),
    notice.parse(
      "{headers}## Days\n25\n## Hours\n9 to 5\n## Keys [depot]\nCode 1.\n## Pets\nNo.\n"
    ),
    notice.Notice { ..notice.parse("{headers}## Days\n25\n"), sections: Map() },
  ]
  to = smtp.Address.parse("ann@example.com") else panic("that's an address")
  write(letter, base, versions, to, Moment.epoch())
}

fn body(message: Str) -> Text {
  message.cut_text("\n\n").1 else panic("a message has a body")
}

test "a whole notice has the sections that apply, under the usual headers" {
  message = written(sent(2), none)
  expect message.contains("From: Human Resources <hr@example.com>\n")
  expect message.contains("To: ann@example.com\n")
  expect message.contains("Subject: Leave (version 2)\n")
  expect body(message) == """
    This is version 2 of this notice. It replaces any earlier one.

    ## Days

    25

    ## Hours

    9 to 5

    ## Pets

    No.

    """
}

test "a correction has only the changes, and not the new text of a narrowed section" {
  message = written(sent(2), sent(1))
  expect message.contains("Subject: Correction: Leave (version 2)\n")
  expect message.contains("In-Reply-To: <letter1@errata.invalid>\n")
  expect body(message) == """
    You opened version 1 of this notice, and it's now at version 2.
    Only the sections below have changed for you.

    ## Changed: Days

    25

    It used to say:
    > 20
    >
    > or so

    ## New: Pets

    No.

    ## No longer applies to you: Keys

    """
}

test "a correction after a change of groups says so" {
  expect body(written(sent(2, ["depot"]), sent(2))) == """
    Different parts of this notice apply to you now.
    Only the sections below have changed for you.

    ## New: Keys

    Code 1.

    """
}

test "a whole notice with nothing left in it says so" {
  expect written(sent(3), none).ends_with("\n\nNo part of it applies to you now.\n")
}

// A letter is written only after the one that it replaces has been withdrawn.
test "any notice that's accepted can be mailed" (
  subject: Text,
  sender: Text,
  text: Text,
  times: u8,
) {
  count = Int(times) + 1
  draft = notice.parse(
    "Notice: n\nSubject: {subject.repeat(count)}\nFrom: {sender.repeat(count)} <hr@example.com>\n"
      + "## A\n{text.repeat(count)}"
  ) catch notice.ParseError(_) {
    return
  }

  to = smtp.Address.parse("ann@example.com") else panic("that's an address")
  letter = Letter { ..sent(1), reminder: each(none, some(:of_unread)) }
  expect write(letter, none, [draft], to, Moment.epoch()).contains("\nTo: ann@example.com\n")
}
