// Helpers that play the staff and their mail programs on a simulated machine.
import io
import server/scenarios {
  CommandResult, main_host, read_file, remove_file, run_command, write_file,
}
import ./main

pub const folders = "--office hr --mail mail"

pub fn errata(command: Str) -> CommandResult { run_command("{folders} {command}") }

// Each row is a person's name, their folder and their groups.
pub fn list_staff(rows: [(Str, Str, Str)]) {
  var list = "name,address,folder,groups\n"
  for (name, folder, groups) in rows { list.add("{name},{name}@example.com,{folder},{groups}\n") }
  write_file("hr/staff.csv", list)
}

// Lists each person with their groups, and gives them a Maildir.
pub fn hire(people: [(Str, Str)]) {
  for (name, _) in people { make_maildir(name) }
  list_staff(people.map(((name, groups)) => (name, name, groups)))
}

// Changes a person's folder on the staff list, and moves none of their mail.
pub fn relocate(from: Str, to: Str) {
  write_file("hr/staff.csv", text_of("hr/staff.csv").replace(",{from},", ",{to},"))
}

fn path_of(text: Str) -> Path {
  Path.inside(".", text) else panic("a test's paths are relative")
}

pub fn make_folder(path: Str) {
  main_host().run_function(() => io.make_folders(path_of(path)))
}

pub fn make_maildir(folder: Str) {
  for place in ["tmp", "new", "cur"] { make_folder("mail/{folder}/{place}") }
}

pub fn write_draft(file: Str, sections: Str) {
  write_file(file, "Notice: leave\nSubject: Leave\nFrom: hr@example.com\n{sections}")
}

// Sends a version, and returns what the sender printed.
pub fn send(sections: Str) -> Text {
  write_draft("draft", sections)
  ran = errata("send draft")
  expect ran.exit_code == 0
  ran.stdout
}

// Sends a second notice, whose name comes after the first's, and returns what the sender printed.
pub fn send_pay_notice() -> Text {
  write_file("other", "Notice: pay\nSubject: Pay\nFrom: hr@example.com\n## Day\nFriday\n")
  ran = errata("send other")
  expect ran.exit_code == 0
  ran.stdout
}

// The paths of the files in a folder such as "ann/new".
pub fn files_in(folder: Str) -> List<Text> {
  main_host()
    .run_function(() => io.list_names(path_of("mail/{folder}")))
    .map(name => "mail/{folder}/{name}")
}

pub fn text_of(path: Str) -> Text { read_file(path) else panic("{path} is missing") }

// Returns false if the file is gone.
pub fn move(from: Str, to: Str) -> Bool {
  main_host().run_function(() => {
    io.rename(path_of(from), path_of(to)) catch io.Error { reason: :missing, .. } { return false }

    true
  })
}

// The messages that a mail program would show as unread.
pub fn unread_of(person: Str) -> List<Text> {
  files_in("{person}/new") + files_in("{person}/cur").filter(path => not path.ends_with("S"))
}

// Renames each unread message as a mail program does, and returns the new paths.
pub fn flag_unread(person: Str, flags: Str) -> List<Text> {
  var renamed = List<Text>()
  for path in unread_of(person) {
    to = "{path.cut(':').0.replace("/new/", "/cur/")}:2,{flags}"
    if move(path, to) { renamed.push(to) }
  }

  renamed
}

pub fn open_unread(person: Str) -> List<Text> { flag_unread(person, "S") }

pub fn delete_unread(person: Str) { remove_file(unread_of(person)[0]) }

// A header of a person's one unread message.
pub fn header_of(person: Str, name: Str) -> Text? {
  [path] = unread_of(person) else panic("{person} should have one unread message")
  line = try text_of(path).lines().first_where(line => line.starts_with("{name}: "))
  "{line.trim_prefix("{name}: ")}"
}

// The body of a whole version 2 whose one section gives 25 days.
pub const whole_second =
  "This is version 2 of this notice. It replaces any earlier one.\n\n## Days\n\n25\n"

// The body of a person's one unread message.
pub fn waiting_for(person: Str) -> Text {
  unread = unread_of(person)
  expect unread.size == 1
  text_of(unread[0]).cut_text("\n\n").1 else panic("a message has a body")
}

// The notice in README.md's example.
pub fn leave(days: Int, shift: Str = "your") -> Text {
  "## Allowance\nYou have {days} days a year.\n## Cover [depot]\nFind someone to take {shift} shift.\n"
}

// Plays the scene after README.md's example has got as far as its first `send`.
pub fn with_example(scene: fn()) {
  scenarios.run(main.main, autostart: false, () => {
    hire([("ann", "depot drivers"), ("bo", "")])
    expect send(leave(20)) == "leave, version 1: 2 delivered\n"
    scene()
  })
}

// Plays the scene after Bo, who's in no group, has been sent these sections.
pub fn with_bo(sections: Str, scene: fn()) {
  scenarios.run(main.main, autostart: false, () => {
    hire([("bo", "")])
    _ = send(sections)
    scene()
  })
}

// What a command that succeeds prints after the notice's name and version.
pub fn counts(command: Str) -> Text {
  ran = errata(command)
  expect (ran.exit_code, ran.stderr) == (0, "")
  ran.stdout.cut(':').1?.trim() else panic("no summary")
}

// What a report says of a person, with single spaces.
pub fn row_of(person: Str) -> Text {
  shown = errata("report").stdout
  row = shown.lines().first_where(line => line.starts_with("{person} ")) else panic("no such row")
  row.words().list()[1..].join(" ")
}

// The path of a person's first history.
pub fn history_of(person: Str) -> Text {
  folder = "hr/people/{person}"
  "{folder}/{main_host().run_function(() => io.list_names(path_of(folder)))[0]}"
}

// Copies a Maildir with its subfolders and its mail.
pub fn copy_maildir(from: Str, to: Str) { copy_folder("mail/{from}", "mail/{to}") }

pub fn copy_folder(from: Str, to: Str) {
  make_folder(to)
  for entry in main_host().run_function(() => io.list(path_of(from))) {
    (source, target) = ("{from}/{entry.name}", "{to}/{entry.name}")
    if entry.stat.kind is :folder {
      copy_folder(source, target)
    } else {
      write_file(target, text_of(source))
    }
  }
}
