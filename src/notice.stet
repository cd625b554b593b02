// A notice, the text format that it's written in, and the part of it that applies to one person.
import json { Json }
import smtp
import unicode
import ./brackets

// The name of a notice, a person or a group. It's safe as a file's name, and has one spelling.
pub type Name = Text where is_name(it), "must be lower-case letters, digits, '.', '-' and '_'"

pub fn is_name(text: Str) -> Bool {
  text.get(0) is some('a'..='z' | '0'..='9')
    and text.bytes.all(byte => byte is 'a'..='z' | '0'..='9' | '.' | '-' | '_')
}

// For a new version's name. Name itself has no limit, since longer ones have been published.
const max_name_size = 200

// A section with no groups is for everyone.
pub data Section { groups: List<Name> = [], text: Text }

pub data Notice {
  name: Name,
  subject: Text,
  sender_name: Text = "",
  sender_address: Text,
  sections: Map<Text, Section>,  // by heading, in the order that they were written
}

pub Notice is Json

// The text of each section that applies to one person, by heading.
pub type View = Map<Text, Text>

fn Section.applies_to(self, groups: [Name]) -> Bool {
  @groups.is_empty() or @groups.any(group => groups.has(group))
}

pub spec fn is_meant_for(section: Section, groups: [Name]) -> Bool {
  section.groups.size == 0 or any group in groups { section.groups.has(group) }
}

pub fn Notice.view(self, groups: [Name]) -> View {
  // A person sees every section that's meant for them, as it was written, and no other.
  claim every heading: Text {
    if @sections.get(heading) is some(section) and is_meant_for(section, groups) {
      result.get(heading) == section.text
    } else {
      not result.has(heading)
    }
  }

  var view = View()
  for heading, section in @sections {
    if section.applies_to(groups) { view[heading] = section.text }
  }

  view
}

pub table Problem   | message: Str {
  unknown_header    | "expected 'Notice:', 'Subject:', 'From:' or a heading that starts with '## '"
  repeated_header   | "this header was already given"
  missing_header    | "'Notice:', 'Subject:' and 'From:' must all come before the first section"
  bad_name          | "a name must be lower-case letters, digits, '.', '-' and '_'"
  long_name         | "a notice's name can have at most 200 characters"
  bad_sender        | "expected an address, or a name and then an <address>"
  bad_heading       | "this looks like a heading, so expected '## Title' or '## Title [group, group]'"
  misplaced_group   | "only a heading like '## Title [group]' restricts a section"
  repeated_heading  | "another section has this heading"
  no_section        | "the notice has no section"
  empty_section     | "this section has no text"
  control_character | "the line has a control character"
}

// `group` is one of the staff list's, which the line has in brackets to no effect.
pub data ParseError { line_number: Int, problem: Problem, group: Name? = none }

// Reads a notice in the format that README.md describes.
pub fn parse(text: Str, staff_groups: Set<Name> = Set()) -> Notice {
  claim if succeeds {
    not result.sections.is_empty() and result.name.size <= max_name_size
  }

  lines = text.trim_prefix("\u{feff}").lines()
  for index, line in lines {
    if line.chars.any(is_control) { fail error_at(index, :control_character) }
  }

  var start = lines.find_where(line => line.starts_with("#")) else lines.size
  var notice = parse_headers(lines[..start])
  for index in start..lines.size {
    if is_mistyped_heading(lines[index]) {
      fail error_at(
        index,
        :bad_heading,
        brackets.group_in_text([lines[index]], staff_groups)?.group,
      )
    }
  }

  while start < lines.size {
    end = next_heading(lines, start + 1)
    (heading, groups) = parse_heading(lines[start]) catch problem { fail error_at(start, problem) }
    if notice.sections.has(heading) { fail error_at(start, :repeated_heading) }
    body = tidy(lines[start + 1..end])
    if body.is_empty() { fail error_at(start, :empty_section) }
    if groups.is_empty() and brackets.group_in_title(heading, staff_groups) is some(group) {
      fail error_at(start, :misplaced_group, group)
    }

    if brackets.group_in_text(lines[start + 1..end], staff_groups) is some(mention) {
      fail error_at(start + 1 + mention.line, :misplaced_group, mention.group)
    }

    notice.sections[heading] = Section { groups, text: body }
    start = end
  }

  if notice.sections.is_empty() { fail error_at(lines.size, :no_section) }
  notice
}

// An editor shows the last three as line breaks, so a heading could hide behind one.
fn is_control(char: Char) -> Bool {
  char != '\t' and (char < ' ' or char is '\u{7f}' | '\u{85}' | '\u{2028}' | '\u{2029}')
}

fn error_at(index: Int, problem: Problem, group: Name? = none) -> ParseError {
  ParseError { line_number: index + 1, problem, group }
}

fn next_heading(lines: [Str], from: Int) -> Int {
  for index in from..lines.size {
    if lines[index].starts_with("## ") { return index }
  }

  lines.size
}

// Taking such a line for text would send the section below it to the readers of the section above.
fn is_mistyped_heading(written: Str) -> Bool {
  if written.starts_with("## ") { return false }
  plain = unicode.nfkc(written)  // This turns full-width signs into the usual ones.
  line = unicode.trim_where(plain, is_invisible)
  has_hashes = line.starts_with("#") or line.contains("##")
  has_brackets = line.ends_with("]") or (line.contains("[") and not line.contains("]("))
  (line.starts_with("##") and not line.starts_with("###"))
    or (has_hashes and has_brackets)
    or ends_with_groups(line)
}

// A heading that's wrapped, or has lost its hashes, still ends this way. A footnote's [1] doesn't
// count.
fn ends_with_groups(line: Str) -> Bool {
  inside = line.strip_suffix("]") else return false
  listed = inside.cut_last('[').1 else inside
  listed.split(',').all(group => is_name(group.trim()))
    and listed.bytes.any(byte => byte.is_letter())
}

// Text that's pasted from a word processor can have a no-break space or a zero-width one.
fn is_invisible(char: Char) -> Bool { char.is_space() or unicode.is_default_ignorable(char) }

fn parse_headers(lines: [Str]) -> Notice {
  var name: Name? = none, subject: Text? = none, sender: (Text, Text)? = none
  for index, line in lines {
    if line.is_blank() { continue }
    (key, some(rest)) = line.cut(':') else fail error_at(index, :unknown_header)
    value = rest.replace("\t", " ")
    match key {
      "Notice" if name is none => {
        given = Name.of(value.trim()) else fail error_at(index, :bad_name)
        if given.size > max_name_size { fail error_at(index, :long_name) }
        name = given
      }
      "Subject" if subject is none => if not value.is_blank() { subject = value.trim() }
      "From" if sender is none => {
        sender = parse_sender(value.trim()) else fail error_at(index, :bad_sender)
      }
      "Notice" | "Subject" | "From" => fail error_at(index, :repeated_header)
      else => fail error_at(index, :unknown_header)
    }
  }

  (some(given_name), some(given_subject), some((sender_name, sender_address))) =
    (name, subject, sender) else fail error_at(lines.size, :missing_header)
  Notice { name: given_name, subject: given_subject, sender_name, sender_address, sections: Map() }
}

// Returns the name and the address in "Name <address>", or in a bare address.
fn parse_sender(text: Str) -> (Text, Text)? {
  (name, address) = match text.cut_last('<') {
    (before, some(rest)) =>
      (unquoted(before.trim()) else "{before.trim()}", try rest.strip_suffix(">"))
    (_, none) => ("", text)
  }

  _ = try smtp.Address.parse(address)
  (name, address)
}

// Returns none unless the whole name is in one pair of quotes.
fn unquoted(written: Str) -> Text? {
  inside = try (try written.strip_prefix(`"`)).strip_suffix(`"`)
  var name = "", is_escaped = false
  for char in inside.chars {
    if char == '"' and not is_escaped { return none }
    is_escaped = char == '\\' and not is_escaped
    if not is_escaped { name.push_char(char) }
  }

  if is_escaped { none } else { name }
}

// Brackets can only hold the groups, so that a slip in them can't open a section to everyone.
fn parse_heading(line: Str) -> (Text, List<Name>) {
  rest = line.strip_prefix("## ") else fail Problem.bad_heading
  (before, bracketed) = rest.trim().cut('[')
  heading = before.trim()
  has_bracket = unicode.nfkc(heading).bytes.any(byte => byte is '[' | ']')
  if heading.is_empty() or has_bracket { fail Problem.bad_heading }

  var groups = List<Name>()
  if bracketed is some(inside) {
    listed = inside.strip_suffix("]") else fail Problem.bad_heading
    for group in listed.split(',') {
      groups.push(Name.of(group.trim()) else fail Problem.bad_name)
    }
  }

  (heading, groups)
}

// Drops the space that a reader can't see, so that changing it doesn't cause a correction.
fn tidy(lines: [Str]) -> Text {
  lines.map(line => line.trim_end()).join("\n").trim_chars("\n")
}
