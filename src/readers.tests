// A model of a person who reads their mail, and the rules as they would check them. It goes by the
// words of the messages, and calls none of the program's code.
import server/scenarios { read_file }
import ./workplace { files_in, open_unread, text_of, unread_of }

pub type Beliefs = Map<Text, Text>  // the one line of text under each heading

pub fn believing(days: Int) -> Beliefs { Map.of_pairs([("Days", "{days}")]) }

pub data Reader {
  name: Text,
  beliefs: Beliefs = Map(),
  kept: Map<Text, Text> = Map(),  // the text of each opened message, by path
}

pub fn is_reminder(message: Str) -> Bool { message.contains("\nSubject: Reminder: ") }

pub fn is_correction(message: Str) -> Bool {
  message.contains("\nSubject: Correction: ")
    or message.contains("\nSubject: Reminder: Correction: ")
}

// What someone believes after reading a message. It fails the test if a correction is needless, or
// doesn't start from what they believed.
pub fn after_reading(before: Beliefs, message: Str) -> Beliefs {
  var beliefs = if is_correction(message) { copy before } else { Beliefs() }
  lines = message.lines()
  for at, line in lines {
    title = line.strip_prefix("## ") else continue
    match title.cut_text(": ") {
      ("New", some(heading)) => {
        expect not before.has(heading)
        beliefs[heading] = lines[at + 2]
      }
      ("Changed", some(heading)) => {
        expect before.get(heading) is some(was)
          and lines[at + 5] == "> {was}"
          and lines[at + 2] != was
        beliefs[heading] = lines[at + 2]
      }
      ("No longer applies to you", some(heading)) => expect beliefs.swap_remove(heading) is not none
      else => {
        expect not is_correction(message)
        beliefs[title] = lines[at + 2]
      }
    }
  }

  if is_correction(message) { expect beliefs != before }
  beliefs
}

pub fn Reader.open_mail(edit self) {
  for path in open_unread(@name) {
    @kept[path] = text_of(path)
    @beliefs = after_reading(@beliefs, text_of(path))
  }
}

// Checks the rules that hold once the senders have finished.
pub fn Reader.expect_led_to(self, newest: Beliefs, version: Int) {
  for path, text in @kept { expect read_file(path) == text }
  expect files_in("{@name}/tmp").is_empty()

  unread = unread_of(@name)
  expect unread.size == if @beliefs == newest { 0 } else { 1 }
  if unread.first() is some(path) {
    message = text_of(path)
    expect message.contains("(version {version})\n")
    expect is_correction(message) == not @kept.is_empty()
    expect after_reading(@beliefs, message) == newest
  }
}
