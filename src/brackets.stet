// Finds a group in brackets that look as if they restrict a section, and don't.
import unicode
import ./notice { Name }

pub data Mention { line: Int, group: Name }  // The first line is 0.

// `title` is a heading that has no groups of its own.
pub fn group_in_title(title: Str, groups: Set<Name>) -> Name? {
  first_enclosed(title, [:round, :curly, :angle], groups)?.group
}

pub fn group_in_text(lines: [Str], groups: Set<Name>) -> Mention? {
  first_enclosed(lines.join("\n"), [:square], groups)
}

type Shape = round | curly | angle | square
type Bracket = opening(Shape) | closing(Shape)

// Each has a full-width form too.
table bracket(char: Char) -> Bracket? {
  '(' or '\u{ff08}' => :opening(:round)
  ')' or '\u{ff09}' => :closing(:round)
  '{' or '\u{ff5b}' => :opening(:curly)
  '}' or '\u{ff5d}' => :closing(:curly)
  '<' or '\u{ff1c}' => :opening(:angle)
  '>' or '\u{ff1e}' => :closing(:angle)
  '[' or '\u{ff3b}' => :opening(:square)
  ']' or '\u{ff3d}' => :closing(:square)
  else              => none
}

fn is_in_word(char: Char) -> Bool {
  unicode.is_letter(char) or unicode.is_digit(char) or char is '.' | '-' | '_'
}

fn group_named(word: Str, groups: Set<Name>) -> Name? {
  name = unicode.lower(unicode.split_suffix_where(word, char => char == '.').0)
  if groups.has(name) { name } else { none }
}

// Brackets can nest, and can span lines. One that has no partner encloses nothing.
fn first_enclosed(text: Str, shapes: [Shape], groups: Set<Name>) -> Mention? {
  var mentions = List<Mention>(), first: Int? = none, line = 0, word_start = 0

  // For each bracket that's open, how many mentions came before it.
  var open = Map<Shape, List<Int>>()
  last_round = text.find_last(')') else -1
  for (at, char) in unicode.char_indices(text) {
    if is_in_word(char) { continue }
    if group_named(text[word_start..at], groups) is some(group) {
      mentions.push(Mention { line, group })
    }

    word_start = at + char.utf8_size()
    if char == '\n' { line += 1 }
    match bracket(char) {
      some(:opening(shape)) if shapes.has(shape) =>
        open.get_or_insert(shape, []).push(mentions.size)
      some(:closing(shape)) => {
        before = open.get_or_insert(shape, []).pop() else continue
        is_link = text[at..].starts_with("](") and at < last_round
        if before < mentions.size and not is_link { first = min(before, first else before) }
      }
      else => {}
    }
  }

  mentions[try first]
}
