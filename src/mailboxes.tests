// A model of all that one person was sent and did with it, and of what NOTES.md then promises them.
// It goes by the words of the messages, and calls none of the program's code.
import server/scenarios { read_file, remove_file, write_file }
import ./readers { Beliefs, after_reading }
import ./workplace { files_in, make_folder, move, text_of }

const shelves = ["new", "cur", ".Archive/cur"]

// Each applies to all of the person's messages that it can.
pub type Action =
  | open
  | glance  // their mail program moves the message to cur/, unread
  | trash   // it's flagged as trash, and still unread
  | archive
  | unmark
  | delete_unread
  | delete_opened

data Message {
  text: Text,
  path: Text?,                // none once its reader has deleted it
  is_marked: Bool = false,    // it has the seen flag now
  was_noticed: Bool = false,  // a run saw it with that flag
}

fn Message.is_about(self, notice: Str) -> Bool { @text.contains("{notice} (version ") }
fn Message.is_correction(self) -> Bool { readers.is_correction(@text) }
fn Message.is_waiting(self) -> Bool { @path is not none and not @is_marked and not @was_noticed }

fn Message.version(self) -> Int {
  rest = @text.cut_text("(version ").1 else panic("a subject has a version")
  rest.cut(')').0.to_int() else panic("a version is a number")
}

// All that a reminder has in common with the message that it replaces.
fn Message.gist(self) -> List<Text> {
  @text.lines()
    .filter(line => not line.starts_with("Date: ") and not line.starts_with("Message-ID: "))
    .map(line => line.replace("Subject: Reminder: ", "Subject: "))
}

fn Message.rename(edit self, from: Str, folder: Str, flags: Str) {
  name = from.cut_last('/').1 else panic("a message is in a folder")
  to = "{folder}/{name.cut(':').0}:2,{flags}"
  expect move(from, to)
  (@path, @is_marked) = (to, flags == "S")
}

fn Message.delete(edit self, path: Str) {
  remove_file(path)
  @path = none
}

// How far one person has been chased about one notice.
data Chase {
  reminders: Int = 0,
  is_owed: Bool = false,  // they were reminded after deleting, or sent a fresh copy
  last_day: Int = 0,      // when their last message came
}

pub data Mailbox {
  name: Text,
  messages: List<Message> = [],      // oldest first
  chases: Map<Text, Chase> = Map(),  // by notice
}

fn Mailbox.chase(self, notice: Str) -> Chase { @chases.get(notice) else Chase {} }

fn Mailbox.waiting(self, notice: Str) -> Message? {
  @messages.first_where(message => message.is_about(notice) and message.is_waiting())
}

pub fn Mailbox.act(edit self, action: Action) {
  (inbox, archive) = ("mail/{@name}/cur", "mail/{@name}/.Archive/cur")
  for edit message in @messages {
    path = copy message.path else continue
    here = if path.starts_with(archive) { archive } else { inbox }
    match (action, message.is_marked) {
      (:open, false) => message.rename(path, here, "S")
      (:glance, false) | (:unmark, true) => message.rename(path, here, "")
      (:trash, false) => message.rename(path, here, "T")
      (:archive, is_marked) => message.rename(path, archive, if is_marked { "S" } else { "" })
      (:delete_unread, false) | (:delete_opened, true) => message.delete(path)
      else => {}
    }
  }
}

pub fn Mailbox.share_with(self, other: Str) {
  shelf = "mail/{other}/.Shared/cur"
  make_folder(shelf)
  for message in @messages {
    file = message.path?.cut_last('/').1 else continue
    write_file("{shelf}/{file.cut(':').0}:2,S", message.text)
  }
}

// Catches up with what a run for this notice is about to see.
pub fn Mailbox.before_run(edit self, notice: Str) {
  var chase = @chase(notice)
  for edit message in @messages {
    if message.is_about(notice) and message.is_marked and message.path is not none {
      if not message.was_noticed { chase.reminders = 0 }
      message.was_noticed = true
    }
  }

  if @waiting(notice) is none { chase.is_owed = false }
  @chases[notice] = chase
}

// What a run should do with one person.
pub type Duty = deliver | remind | resend | ask_in_person | leave

// `days` is none unless the run is a `remind`.
pub fn Mailbox.duty(self, notice: Str, shown: Str, today: Int, days: Int?) -> Duty {
  if shown == needs_delivery { return :deliver }
  wait = days else return :leave
  is_unopened = shown.starts_with("yet to read") or shown.starts_with("deleted, perhaps unread")
  if not is_unopened or today - @chase(notice).last_day < wait { return :leave }
  if @chase(notice).reminders == 3 { :ask_in_person } else { :remind }
}

// Catches up with a run for this notice, and fails the test unless that did its duty and no more.
pub fn Mailbox.after_run(edit self, notice: Str, duty: Duty, today: Int) {
  may_change_mail = duty is :deliver | :remind | :resend
  replaced = @waiting(notice)
  var chase = @chase(notice)
  @messages.retain(message => {
    path = message.path else return true
    if read_file(path) == message.text { return true }
    expect may_change_mail and message.is_about(notice) and message.is_waiting()
    expect read_file(path) is none
    false
  })

  expect files_in("{@name}/tmp").is_empty()
  for shelf in shelves {
    for path in files_in("{@name}/{shelf}") {
      if @messages.any(message => message.path == path) { continue }
      expect may_change_mail and shelf == "new"
      @messages.push(Message { text: text_of(path), path })
      expect readers.is_reminder(text_of(path)) == (duty is :remind)
      chase.last_day = today
    }
  }

  if duty is :remind {
    reminder = @waiting(notice) else panic("a reminder was due")
    if replaced is some(earlier) {
      expect reminder.path != earlier.path and reminder.gist() == earlier.gist()
    } else {
      chase.is_owed = true
    }

    chase.reminders += 1
  }

  if duty is :resend {
    fresh = @waiting(notice) else panic("a copy was asked for")
    expect fresh.path != replaced?.path and not fresh.is_correction()
    chase.is_owed = true
  }

  if replaced is not none and @waiting(notice) is none { chase.reminders = 0 }
  @chases[notice] = chase
}

// The report's cells for this person, once a run has caught up with what they did.
pub fn Mailbox.cells(self, notice: Str, newest: Beliefs, version: Int) -> List<Text> {
  messages = @messages.filter(message => message.is_about(notice))
  waiting = messages.filter(message => message.is_waiting())
  expect waiting.size <= 1

  var opened = List<Text>()
  for message in messages {
    if message.was_noticed { opened.push_unique("{message.version()}") }
  }

  unread = match waiting.first() {
    none => "-"
    some(next) => "{next.version()}{if next.is_correction() { " (correction)" } else { "" }}"
  }

  had = messages.filter(message => not message.is_waiting())
  shown_opened = if opened.is_empty() { "-" } else { opened.join(", ") }
  chase = @chase(notice)
  var shown = status(had, waiting.first(), newest, version, chase.is_owed)
  if shown is "yet to read" | "deleted, perhaps unread" {
    shown.add(["", " (1 reminder)", " (2 reminders)", " (3 reminders)"][chase.reminders])
  }

  [@name, shown_opened, unread, shown]
}

pub const needs_delivery = "needs delivery"

// `had` is the messages that were opened, or may have been before they were deleted.
fn status(had: [Message], waiting: Message?, newest: Beliefs, version: Int, is_owed: Bool) -> Text {
  var beliefs = Beliefs()
  for message in had { beliefs = after_reading(beliefs, message.text) }
  is_sure = had.last() is some(last) and last.was_noticed

  if waiting is some(next) {
    is_right = (beliefs != newest or is_owed)
      and next.version() == version
      and next.is_correction() == (is_sure and not is_owed)
      and after_reading(beliefs, next.text) == newest
    return if is_right { "yet to read" } else { needs_delivery }
  }

  if beliefs != newest or is_owed { return needs_delivery }
  if had.is_empty() { return "doesn't apply" }
  if is_sure { "up to date" } else { "deleted, perhaps unread" }
}
