// People's folders change while their mail is opened, unmarked, deleted and carried about. The
// model knows where each message is, and calls none of the program's code.
import random
import server/scenarios { read_file, remove_file }
import ./main
import ./readers
import ./workplace { errata, files_in, list_staff, make_maildir, move, send, text_of }

const people = ["ann", "bo"]

// A place in the list of Maildirs, which has each person's and then one that's nobody's.
type Slot = Int where 0 <= it <= 2
type Who = Int where 0 <= it <= 1

// Each applies to all of a Maildir's messages that it can, whoever they're addressed to.
type Action = open | unmark | delete_unread | delete_opened

type Event =
  | reassign(Slot, Slot)  // only the staff list changes
  | rename(Slot)  // the Maildir gets a new name, and the staff list follows it
  | lend(Slot)  // for one report, the staff list has only a stranger, who's given the Maildir
  | act(Slot, Action)
  | carry(pick: u8, to: Slot)  // one message is moved to another Maildir
  | revise
  | deliver
  | remind
  | resend(Who)
  | report

data Message {
  to: Text,
  version: Int,
  is_correction: Bool,
  text: Text,
  folder: Text?,  // none once it's gone
  file: Text,  // its path in that folder
  noticed_by: List<Text> = [],  // the folders where a run saw it opened, and the people who knew
  was_read: Bool = false,  // it counted as opened in its addressee's folder
  is_stranded: Bool = false,  // no run has seen it since their folder changed, or it was doubted
  was_taken_back: Bool = false,  // it was withdrawn from their folder
  was_just_taken: Bool = false,  // it was withdrawn from another's folder since their last delivery
  is_owed: Bool = false,  // it was the last that they'd read when it was stranded
  revives: Int? = none,  // it's a reminder of the message at this index, which had been deleted
  is_resent: Bool = false,
}

fn Message.path(self) -> Text? { "mail/{try @folder}/{@file}" }
fn Message.is_marked(self) -> Bool { @file.ends_with("S") }
fn Message.counts(self) -> Bool { @was_read and not @is_stranded }

fn Message.is_opened_for(self, person: Str, folder: Str) -> Bool {
  @is_marked() or @was_read or @noticed_by.has(person) or @noticed_by.has(folder)
}

// Catches up with a run's visit to this person, in this folder.
fn Message.notice(edit self, person: Str, folder: Str) {
  if @folder != folder { return }
  if @is_marked() { @noticed_by.push_unique(folder) }
  if @is_opened_for(person, folder) { @noticed_by.push_unique(person) }
}

fn Message.flag(edit self, flags: Str) {
  from = @path() else return
  @file = "{@file.cut(':').0.replace("new/", "cur/")}:2,{flags}"
  expect @path() is some(to) and move(from, to)
}

fn Message.delete(edit self) {
  remove_file(@path() else return)
  @folder = none
}

data World {
  folders: List<Text> = ["a", "b", "c"],
  visited: List<Text> = ["a", "b", "c"],   // each folder as of its person's last turn
  has_moved: List<Bool> = [false, false],  // a turn found a new folder, and none has listed it
  messages: List<Message> = [],            // oldest first
  version: Int = 0,
  reminders: List<Int> = [0, 0],  // each person's count
}

fn World.list_staff(self) {
  list_staff([0, 1].map(slot => (people[slot], @folders[slot][..], "")))
}

fn World.is_waiting(self, slot: Int, message: Message) -> Bool {
  message.folder == @folders[slot] and not message.is_opened_for(people[slot], @folders[slot])
}

fn World.take_turn(edit self, slot: Int) {
  if @folders[slot] == @visited[slot] { return }
  (@visited[slot], @has_moved[slot], @reminders[slot]) = (@folders[slot], true, 0)
}

// Catches up with what a run saw of one person's folder.
fn World.notice(edit self, slot: Int, is_sender: Bool = true) {
  (name, folder) = (people[slot], copy @folders[slot])
  counted = @messages.map(message => message.counts())
  @take_turn(slot)
  has_moved = replace(edit @has_moved[slot], false)
  for edit message in @messages {
    message.notice(name, folder)
    if message.to != name { continue }
    if message.folder == folder {
      is_opened = message.is_opened_for(name, folder)
      if is_opened and not message.was_read { @reminders[slot] = 0 }
      (message.was_read, message.is_stranded, message.is_owed) = (is_opened, false, false)
    } else if has_moved {
      message.is_stranded = true
    }
  }

  if @hear_of_withdrawals(slot, is_sender) or @messages.any(message => @is_waiting(slot, message)) {
    @doubt_latest(slot, among: @messages.size)
  }

  last = @messages.find_last_where(message => message.to == name and message.was_read) else return
  if counted[last] and @messages[last].is_stranded { @messages[last].is_owed = true }
}

// A message that was withdrawn for someone else wasn't deleted. Returns whether there was one.
fn World.hear_of_withdrawals(edit self, slot: Int, is_sender: Bool = true) -> Bool {
  var has_heard = false
  for edit message in @messages {
    if message.to != people[slot] or not message.was_just_taken { continue }
    (message.was_just_taken, message.is_stranded, has_heard) = (not is_sender, true, true)
  }

  has_heard
}

// Their latest wasn't deleted either, if it's missing and no run saw it opened.
fn World.doubt_latest(edit self, slot: Int, among: Int) {
  (name, folder) = (people[slot], copy @folders[slot])
  at = @messages[..among].find_last_where(
    message => message.to == name and not message.was_taken_back
  ) else return
  edit latest = @messages[at]
  if latest.folder != folder and not latest.was_read and not latest.noticed_by.has(folder) {
    latest.is_stranded = true
  }
}

// Catches up with a run, and fails the test if that touched what it mustn't.
fn World.after_run(edit self, may_change_mail: Bool) {
  for slot in 0..people.size { @notice(slot, may_change_mail) }
  served: List<Int> = if may_change_mail { [0, 1] } else { [] }
  @check_removals(served)
  (known, statuses) = (@messages.size, [0, 1].map(slot => @cells(slot).1))
  @check_arrivals(served)

  // A sender goes back to anyone who had no need of it, until their message was withdrawn
  // elsewhere.
  for slot in served {
    is_reminded = @messages[known..].any(message => {
      message.to == people[slot] and readers.is_reminder(message.text)
    })

    if @hear_of_withdrawals(slot) and statuses[slot].starts_with("deleted") and not is_reminded {
      latest = @messages[..known].last_where(message => message.to == people[slot])
      if latest?.was_taken_back == true { @reminders[slot] = 0 }
      @doubt_latest(slot, among: known)
    }
  }
}

// These fail the test if any mail has changed but that of these people.
fn World.check_removals(edit self, served: [Int]) {
  for at in 0..@messages.size {
    message = copy @messages[at]
    path = message.path() else continue
    if read_file(path) == message.text { continue }
    slot = [0, 1].first_where(one => @is_waiting(one, message))
      else panic("{path} wasn't waiting, and has been removed or rewritten")
    expect served.has(slot) and read_file(path) is none
    is_own = message.to == people[slot]
    @messages[at] = Message {
      ..message,
      folder: none,
      was_taken_back: is_own,
      was_just_taken: not is_own,
    }
  }
}

fn World.check_arrivals(edit self, served: [Int]) {
  for slot, folder in @folders {
    for path in files_in("{folder}/new") {
      if @messages.any(message => message.path() == path) { continue }
      (to, text) = (people[slot], text_of(path))
      expect served.has(slot) and text.contains("\nTo: {to}@") and text.contains(" {@version})\n")
      @messages.push(Message {
        to,
        version: @version,
        is_correction: readers.is_correction(text),
        text,
        folder,
        file: path.trim_prefix("mail/{folder}/"),
      })
    }
  }
}

// Whether a message has reached this person, and is no longer waiting for them.
fn World.has_had(self, slot: Int, message: Message) -> Bool {
  message.to == people[slot] and not message.was_taken_back and not @is_waiting(slot, message)
}

// The report's cells for a person's opened versions and status. Every other version has the same
// text.
fn World.cells(self, slot: Int) -> (Text, Text) {
  name = people[slot]
  had = @messages.filter(message => @has_had(slot, message))

  var opened = List<Text>()
  for message in had {
    if message.counts() { opened.push_unique("{message.version}") }
  }

  // A correction is no use to someone who's owed the whole notice.
  is_owed = had.last_where(message => message.is_owed or not message.is_correction)?.is_owed == true
  since = (@messages.find_last_where(message => @has_had(slot, message)) else -1) + 1
  was_revived = @messages[since..].any(message => {
    message.to == name
      and (message.is_resent
        or (message.revives is some(deleted) and not @messages[deleted].was_read))
  })

  last = if is_owed or was_revived or had.last()?.is_stranded == true { none } else { had.last() }
  is_current = last is some(known) and known.version % 2 == @version % 2
  is_sure = last is some(known) and known.was_read

  status = match @messages.filter(message => @is_waiting(slot, message)) {
    [] if is_current => if is_sure { "up to date" } else { "deleted, perhaps unread" }
    [next]
      if not is_current
        and (next.to, next.version, next.is_correction) == (name, @version, is_sure)
        and @is_latest(next, had) => "yet to read"
    else => "needs delivery"
  }

  count = if status is "up to date" | "needs delivery" { 0 } else { @reminders[slot] }
  suffix = ["", " (1 reminder)", " (2 reminders)", " (3 reminders)"][count]
  (if opened.is_empty() { "-" } else { opened.join(", ") }, "{status}{suffix}")
}

fn World.is_latest(self, next: Message, had: [Message]) -> Bool {
  @messages.last_where(message => message == next or had.has(message)) == next
}

fn World.after_sender(edit self) {
  @after_run(may_change_mail: true)
  for slot, name in people {
    expect @cells(slot).1 != "needs delivery"
    latest = @messages.last_where(message => message.to == name) else continue
    is_any_waiting = @messages.any(message => @is_waiting(slot, message))
    if latest.was_taken_back and not is_any_waiting { @reminders[slot] = 0 }
  }
}

fn World.remind(edit self) {
  for slot in 0..people.size { @notice(slot) }
  statuses = [0, 1].map(slot => @cells(slot).1)
  last_had = [0, 1].map(slot => @messages.find_last_where(message => @has_had(slot, message)))
  known = @messages.size
  expect errata("remind --days 0").exit_code == 0
  @after_run(may_change_mail: true)
  for slot, name in people {
    is_due = statuses[slot] is not ("up to date" | "needs delivery") and @reminders[slot] < 3
    reminder = @messages[known..].find_where(
      message => message.to == name and readers.is_reminder(message.text)
    )
    expect (reminder is not none) == is_due
    at = reminder else continue
    @reminders[slot] += 1
    if statuses[slot].starts_with("deleted") { @messages[known + at].revives = last_had[slot] }
  }

  @after_sender()
}

fn World.resend(edit self, slot: Int) {
  other = 1 - slot
  if @visited[slot] != @folders[slot] and @visited[other] == @folders[slot] { @take_turn(other) }
  @notice(slot)
  known = @messages.size
  expect errata("resend leave {people[slot]}").exit_code == 0
  @check_removals([slot])
  @check_arrivals([slot])
  expect @messages.size == known + 1
  @messages[known].is_resent = true
  expect @cells(slot).1.starts_with("yet to read")
}

fn World.check_report(edit self) {
  ran = errata("report")
  expect ran.exit_code == 0
  @after_run(may_change_mail: false)
  for slot in 0..people.size {
    shown = ran.stdout.lines()[2 + slot].split_text("  ").filter(cell => not cell.is_blank())
    expect ("{shown[1].trim()}", "{shown[3].trim()}") == @cells(slot)
  }
}

fn World.apply(edit self, event: Event, step: Int) {
  match event {
    :reassign(one, other) => {
      @folders.swap(one, other)
      @list_staff()
    }
    :rename(slot) => {
      expect move("mail/{@folders[slot]}", "mail/moved{step}")
      for edit message in @messages {
        if message.folder == @folders[slot] { message.folder = "moved{step}" }
        if message.noticed_by.has(@folders[slot]) { message.noticed_by.push("moved{step}") }
      }

      @folders[slot] = "moved{step}"
      @list_staff()
    }
    :lend(slot) => {
      list_staff([("cy", "{@folders[slot]}", "")])
      expect errata("report").exit_code == 0
      for edit message in @messages { message.notice("cy", @folders[slot]) }
      @list_staff()
    }
    :act(slot, action) => for edit message in @messages {
      if message.folder != @folders[slot] { continue }
      match (action, message.is_marked()) {
        (:open, false) => message.flag("S")
        (:unmark, true) => message.flag("")
        (:delete_unread, false) | (:delete_opened, true) => message.delete()
        else => {}
      }
    }
    :carry(pick, slot) => {
      edit message = @messages[max(@messages.size - 1 - Int(pick % 6), 0)]
      from = message.path() else return
      message.folder = @folders[slot]
      expect message.path() is some(to) and move(from, to)
    }
    :revise => {
      @version += 1
      _ = send("## Days\n{@version % 2}\n")
      @after_sender()
    }
    :deliver => {
      expect errata("deliver").exit_code == 0
      @after_sender()
    }
    :remind => @remind()
    :resend(slot) => @resend(slot)
    :report => @check_report()
  }
}

fn play(events: [Event]) {
  scenarios.run(main.main, autostart: false, () => {
    var world = World {}
    for folder in world.folders { make_maildir(folder) }
    world.list_staff()
    world.apply(:revise, 0)
    for step, event in events { world.apply(event, step) }
    for event in [Event.report, :deliver, :report] { world.apply(event, 0) }
  })
}

test "an opened message is kept, and counts only once it has been in its reader's present folder" (
  events: List<Event>,
) with scenarios {
  set_time_limit(120s)
  play(events)
}

test "the same holds through many changes of folder" (seed: u32) with scenarios {
  set_time_limit(120s)
  var rng = random.new(seed), events = List<Event>()
  for _ in 0..60 {
    slot = rng.below(3)
    events.push(match rng.below(25) {
      0 => :reassign(slot, rng.below(3))
      1..=2 => :rename(slot)
      3..=5 => :act(slot, :open)
      6..=7 => :act(slot, Action.all[rng.below(Action.all.size)])
      8..=9 => :carry(u8(rng.below(6)), slot)
      10..=11 => :revise
      12 => :deliver
      13..=14 => :lend(slot)
      15..=18 => :remind
      19..=21 => :resend(rng.below(2))
      else => :report
    })
  }

  play(events)
}
