const headers = "Notice: leave\nSubject: Annual leave\nFrom: Human Resources <hr@example.com>\n"

const body =
  "\n## Booking\nAsk first.\n\n### Summer\n  Ask early.\n\n## Cover [depot, drivers]\nFind cover.\n"

test "a notice has headers and sections" {
  expect parse(headers + body) == Notice {
    name: "leave",
    subject: "Annual leave",
    sender_name: "Human Resources",
    sender_address: "hr@example.com",
    sections: Map.of_pairs([
      ("Booking", Section { text: "Ask first.\n\n### Summer\n  Ask early." }),
      ("Cover", Section { groups: ["depot", "drivers"], text: "Find cover." }),
    ]),
  }
}

test "line endings, trailing spaces and a byte-order mark don't change a notice" {
  plain = headers + body
  expect parse("\u{feff}" + plain.replace("\n", " \r\n") + "\r\n\r\n") == parse(plain)
}

test "a person sees the sections for everyone, and those for any of their groups" {
  leave = parse(headers + body)
  expect leave.view([]).keys() == ["Booking"]
  expect leave.view(["office"]).keys() == ["Booking"]
  expect leave.view(["office", "drivers"]).keys() == ["Booking", "Cover"]
}

test "a slip in a heading is refused, and doesn't open its section to everyone" {
  (heading, problem) = each(
    ("##Pay [managers]", Problem.bad_heading),
    ("# Pay [managers]", Problem.bad_heading),
    ("### Pay [managers]", Problem.bad_heading),
    (" ## Pay [managers]", Problem.bad_heading),
    ("\u{a0}## Pay [managers]", Problem.bad_heading),
    ("\u{feff}## Pay [managers]", Problem.bad_heading),
    ("\u{200b}## Pay [managers]", Problem.bad_heading),
    ("### Pay [managers]\u{a0}", Problem.bad_heading),
    ("Ask.\u{2028}## Pay [managers]", Problem.control_character),
    ("## Pay [managers", Problem.bad_heading),
    ("## Pay managers]", Problem.bad_heading),
    ("## Pay [managers] now", Problem.bad_heading),
    ("## [managers]", Problem.bad_heading),
    ("## Pay []", Problem.bad_name),
    ("## Pay [Managers]", Problem.bad_name),
    ("## Booking [managers]", Problem.repeated_heading),
  )
  expect parse("{headers}## Booking\nAsk.\n{heading}\nSecret.\n") fails ParseError {
    line_number: 6,
    problem,
    group: none,
  }
}

test "other mistakes are refused with their line" {
  expect parse("") fails ParseError { line_number: 1, problem: :missing_header, group: none }
  expect parse("Notice: ../x") fails ParseError { line_number: 1, problem: :bad_name, group: none }
  expect parse("From: nobody") fails ParseError {
    line_number: 1,
    problem: :bad_sender,
    group: none,
  }

  expect parse(headers + "Hello.") fails ParseError {
    line_number: 4,
    problem: :unknown_header,
    group: none,
  }

  expect parse(headers + "Notice: b") fails ParseError {
    line_number: 4,
    problem: :repeated_header,
    group: none,
  }

  expect parse(headers + "## A\n\n") fails ParseError {
    line_number: 4,
    problem: :empty_section,
    group: none,
  }

  expect parse("Subject: a\rBcc: b") fails ParseError {
    line_number: 1,
    problem: :control_character,
    group: none,
  }
}

test "a damaged notice is read or refused, and never causes a panic" (at: u16, inserted: Text) {
  whole = headers + body
  cut = Int(at) % whole.size
  _ = parse(whole[..cut] + inserted + whole[cut..]) catch ParseError(_) { return }
}

test "a heading that lost its line's start, or was wrapped or marked up, is refused" {
  (slip, line_number) = each(
    ("Ask.## Pay [managers]", 5),  // two files were joined, and the first had no last newline
    ("Ask.\n## Pay and\nbenefits [managers]", 7),
    ("Ask.\n## Pay\n[managers]", 7),
    ("Ask.\nPay [managers]", 6),
    ("Ask.\n\\## Pay \\[managers\\]", 6),  // as a word processor exports it
    ("Ask.\n**## Pay [managers]**", 6),
    ("Ask.\n### Pay [managers] ###", 6),
    ("Ask.\n# Pay [managers", 6),
    ("Ask.\n＃＃ Pay [managers]", 6),
    ("Ask.\n## Pay ［managers］", 6),
  )
  expect parse("{headers}## Booking\n{slip}\nSecret.\n") fails ParseError {
    line_number,
    problem: :bad_heading,
    group: none,
  }
}

test "no one keystroke in or around a heading shows its section to anyone else" (drawn: Char) {
  (above, below) = ("{headers}## Booking\nAsk.", "Secret.\n")
  heading = "\n## Pay and benefits [managers, hr]\n"
  for at in 0..heading.size {
    for typed in ["", "\n", " ", "#", "[", "]", "{drawn}"] {
      for erased in 0..=1 {
        slipped = heading[..at] + typed + heading[at + erased..]
        draft = parse(above + slipped + below) catch ParseError(_) { continue }
        expect not draft.view([]).any((_, text) => text.contains("Secret"))
      }
    }
  }
}

test "ordinary brackets and hashes are text" {
  line = each(
    "As the law says [1]",
    "Sign it [in ink]",
    "Dear [Name]",
    "He wrote 'there' [sic].",
    "[ ] Ask first",
    "See [the form](https://example.com/#leave)",
    "### The [form](https://example.com)",
    "#1 rule: ask in #leave",
  )
  draft = parse(headers.replace("Annual leave", "Leave [urgent]") + "## Booking\n{line}\n")
  expect draft.subject == "Leave [urgent]" and draft.view([]).values() == [line]
}

test "a group is only text in a link, in a heading that has groups, or outside such brackets" {
  section = each(
    "## Pay (monthly)\nAsk the [managers](https://example.com/list) first.",
    "## Overtime (non-managers)\nTell your line (managers differ).",
    "## Bonus (managers) [managers]\nA bonus.",
    "## Teams (a) of < 5 managers (b)\nSee [1] for managers, and [2].",
    "## Pay (managers\nAsk the [managers first.",
    "## Pay\nAs in [\n## Rota\nAsk the managers] first.",
  )
  expect parse(headers + section, Set.of(["managers"])) == parse(headers + section)
}

test "a line that has a group in square brackets is refused with that group" {
  (line, problem) = each(
    ("For [Managers] only", Problem.misplaced_group),
    ("For [managers](only", Problem.misplaced_group),
    ("For ［managers］ only", Problem.misplaced_group),
    ("Pay [managers]", Problem.bad_heading),
    ("### Pay [Managers]", Problem.bad_heading),
  )
  expect parse("{headers}## Booking\n\nAsk.\n{line}\n", Set.of(["managers"])) fails ParseError {
    line_number: 7,
    problem,
    group: some("managers"),
  }
}

test "a sender's name keeps the quotes that are part of it" {
  (written, name) = each(
    (`Jane "JJ"`, `Jane "JJ"`),
    (`"People" and "Pay"`, `"People" and "Pay"`),
    (`"Smith, Jane"`, "Smith, Jane"),
    (`"Jane \"JJ\" Smith"`, `Jane "JJ" Smith`),
  )
  expect parse(headers.replace("Human Resources", written) + body).sender_name == name
}

test "any name comes through when it's quoted as in a mail header" (parts: List<u8>) {
  name = parts.map(part => [`"`, `\`, "a", " ", ",", "<"][part % 6]).join("")
  quoted = name.replace(`\`, `\\`).replace(`"`, `\"`)
  expect parse(headers.replace("Human Resources", "\"{quoted}\"") + body).sender_name == name
}
