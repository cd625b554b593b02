// Helpers that play the staff and their mail programs on a simulated machine.
import io
import server/scenarios { CommandResult, main_host, read_file, run_command, write_file }

pub const folders = "--office hr --mail mail"

pub fn errata(command: Str) -> CommandResult { run_command("{folders} {command}") }

// Lists each person with their groups, and gives them a Maildir.
pub fn hire(people: [(Str, Str)]) {
  var list = "name,address,folder,groups\n"
  for (name, groups) in people {
    list.add("{name},{name}@example.com,{name},{groups}\n")
    make_maildir(name)
  }

  write_file("hr/staff.csv", list)
}

// Changes a person's folder on the staff list, and moves none of their mail.
pub fn relocate(from: Str, to: Str) {
  write_file("hr/staff.csv", text_of("hr/staff.csv").replace(",{from},", ",{to},"))
}

fn path_of(text: Str) -> Path {
  Path.inside(".", text) else panic("a test's paths are relative")
}

pub fn make_folder(path: Str) {
  main_host().run_function(() => io.make_folders(path_of(path)))
}

pub fn make_maildir(folder: Str) {
  for place in ["tmp", "new", "cur"] { make_folder("mail/{folder}/{place}") }
}

pub fn write_draft(file: Str, sections: Str) {
  write_file(file, "Notice: leave\nSubject: Leave\nFrom: hr@example.com\n{sections}")
}

// Sends a version, and returns what the sender printed.
pub fn send(sections: Str) -> Text {
  write_draft("draft", sections)
  ran = errata("send draft")
  expect ran.exit_code == 0
  ran.stdout
}

// The paths of the files in a folder such as "ann/new".
pub fn files_in(folder: Str) -> List<Text> {
  main_host()
    .run_function(() => io.list_names(path_of("mail/{folder}")))
    .map(name => "mail/{folder}/{name}")
}

pub fn text_of(path: Str) -> Text { read_file(path) else panic("{path} is missing") }

// Returns false if the file is gone.
pub fn move(from: Str, to: Str) -> Bool {
  main_host().run_function(() => {
    io.rename(path_of(from), path_of(to)) catch io.Error { reason: :missing, .. } { return false }

    true
  })
}

// The messages that a mail program would show as unread.
pub fn unread_of(person: Str) -> List<Text> {
  files_in("{person}/new") + files_in("{person}/cur").filter(path => not path.ends_with("S"))
}

// Renames each unread message as a mail program does, and returns the new paths.
pub fn flag_unread(person: Str, flags: Str) -> List<Text> {
  var renamed = List<Text>()
  for path in unread_of(person) {
    to = "{path.cut(':').0.replace("/new/", "/cur/")}:2,{flags}"
    if move(path, to) { renamed.push(to) }
  }

  renamed
}

pub fn open_unread(person: Str) -> List<Text> { flag_unread(person, "S") }

// The body of a person's one unread message.
pub fn waiting_for(person: Str) -> Text {
  unread = unread_of(person)
  expect unread.size == 1
  text_of(unread[0]).cut_text("\n\n").1 else panic("a message has a body")
}

// The notice in README.md's example.
pub fn leave(days: Int, shift: Str = "your") -> Text {
  "## Allowance\nYou have {days} days a year.\n## Cover [depot]\nFind someone to take {shift} shift.\n"
}

// Does what README.md's example does, as far as its first `send`.
pub fn start_example() {
  hire([("ann", "depot drivers"), ("bo", "")])
  expect send(leave(20)) == "leave, version 1: 2 delivered\n"
}

// What a command that succeeds prints after the notice's name and version.
pub fn counts(command: Str) -> Text {
  ran = errata(command)
  expect (ran.exit_code, ran.stderr) == (0, "")
  ran.stdout.cut(':').1?.trim() else panic("no summary")
}

// What a report says of a person, with single spaces.
pub fn row_of(person: Str) -> Text {
  shown = errata("report").stdout
  row = shown.lines().first_where(line => line.starts_with("{person} ")) else panic("no such row")
  row.words().list()[1..].join(" ")
}

// The path of a person's first history.
pub fn history_of(person: Str) -> Text {
  folder = "hr/people/{person}"
  "{folder}/{main_host().run_function(() => io.list_names(path_of(folder)))[0]}"
}

// Copies a Maildir with its subfolders and its mail.
pub fn copy_maildir(from: Str, to: Str) { copy_folder("mail/{from}", "mail/{to}") }

pub fn copy_folder(from: Str, to: Str) {
  make_folder(to)
  for entry in main_host().run_function(() => io.list(path_of(from))) {
    (source, target) = ("{from}/{entry.name}", "{to}/{entry.name}")
    if entry.stat.kind is :folder {
      copy_folder(source, target)
    } else {
      write_file(target, text_of(source))
    }
  }
}
