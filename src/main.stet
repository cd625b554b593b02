import cli
import io
import system
import ./archive
import ./hearsay
import ./history
import ./maildir { Maildir }
import ./notice { Name, Notice }
import ./office { BadFile, Office }
import ./plan
import ./records
import ./reminders { Days }
import ./report
import ./rounds { Round }
import ./sender { Outcome }
import ./staff

// These are the only ways to change a file, and each has claims about which one it changes.
claim never uses files except [
  files.read,
  io.Folder.open_to_edit,
  Maildir.hold,
  Maildir.release,
  Maildir.withdraw,
  Maildir.discard,
  Maildir.sync,
  hearsay.Notes.forget_withdrawn,
  hearsay.Notes.upgrade_and_read,
  hearsay.note_opened,
  hearsay.note_withdrawn,
  archive.publish,
  Office.snapshot,
  records.take_turn,
  records.Record.save,
]

// Mail is changed only where the sender's claims say when.
claim never uses Maildir.withdraw except [sender.withdraw]
claim never uses Maildir.discard except [sender.list_and_tidy]
claim never uses Maildir.hold except [sender.send]
claim never uses Maildir.release except [sender.send]
claim never uses sender.withdraw except [sender.bring_up_to_date, sender.give_fresh_copy]
claim never uses sender.list_and_tidy except [sender.bring_up_to_date, sender.give_fresh_copy]
claim never uses sender.send except [sender.bring_up_to_date, sender.give_fresh_copy]
claim never uses sender.bring_up_to_date except [sender.deliver]
claim never uses sender.give_fresh_copy except [sender.resend]
claim never uses sender.resend except [resend]

// A Maildir is listed, and a history observes that, only where the round's claims say how.
claim never uses Maildir.find except [Round.catch_up]
claim never uses history.History.observe except [Round.catch_up]

// No version is published that would cancel a whole notice.
claim before archive.publish(_, draft) { not draft.sections.is_empty() }

// Nor is one whose name leaves too little room in the names of the office's files.
claim before archive.publish(_, draft) { draft.name.size <= 200 }

// Sends policy notices to Maildir folders, swaps the unread copies and corrects the opened ones.
data Options {
  office: cli.File,  // the folder that has staff.csv, where versions and histories are kept
  mail: cli.File,    // the folder that everyone's Maildir is under
  command: Command,
}

type Command =
  | send(file: cli.File)                // publish a notice's new version, and deliver it
  | deliver(notice: Name?)              // bring everyone up to date, for one notice or for all
  | remind(notice: Name?, Remind)       // deliver, and remind those who haven't opened it
  | resend(notice: Text, person: Text)  // send one person a fresh copy of the whole notice
  | report(notice: Name?)               // show who has opened which version

data Remind {
  days: Days = 7,  // leave alone those who had a message in the last N days
}

Remind is cli.Cli { days as "--days N" }

Options is cli.Cli {
  office as "--office DIR", mail as "--mail DIR", command as "COMMAND"
}

// From best to worst.
table Ending | exit_code: u8 {
  complete   | 0
  partial    | 1  // someone's mail couldn't be reached
  refused    | 2  // a notice or the staff list is wrong, or can't be read or saved
}

fn complain(message: Str) { Log.line("errata: {system.unquoted_line(message)}") }

fn refuse(message: Str) -> Ending {
  complain(message)
  :refused
}

fn read_draft(path: Path, people: [staff.Person]) -> Notice {
  groups = Set.of(people.flat_map(person => person.groups))
  notice.parse(io.read_text(path), groups) catch notice.ParseError(e) {
    found = if e.group is some(group) { " (found the group {group})" } else { "" }
    fail BadFile { path: "{path}", why: "line {e.line_number}: {e.problem.message}{found}" }
  }
}

// A group with nobody in it is allowed, but is more likely a typing mistake.
fn warn_of_empty_groups(draft: Notice, people: [staff.Person]) {
  for heading, section in draft.sections {
    for group in section.groups {
      if not people.any(person => person.groups.has(group)) {
        complain("warning: '{heading}' is for the group {group}, which nobody is in")
      }
    }
  }
}

fn deliver(desk: Office, mail: io.Folder, name: Str, remind_after: Days? = none) -> Ending {
  claim (result is :complete)
    == (last sender.deliver(_, _, name) returned summary and summary.failures.is_empty())

  summary = sender.deliver(desk, mail, name, remind_after) catch e { return refuse("{e}") }
  for person, why in summary.failures { complain("{name}: {person}: {why}") }

  var counts = List<Text>()
  for outcome in Outcome.all {
    count = summary.outcomes.values().count(had => had == outcome)
    if count > 0 { counts.push("{count} {outcome.name}") }
  }

  if not summary.failures.is_empty() { counts.push("{summary.failures.size} failed") }
  if counts.is_empty() { counts.push("nobody is on the staff list") }
  Console.print("{name}, version {summary.version}: {counts.join(", ")}")
  for person in summary.overdue { Console.print("ask in person: {person}") }
  if summary.failures.is_empty() { :complete } else { :partial }
}

fn send_file(desk: Office, mail_path: Path, file: Path) -> Ending {
  // These come first, so that nothing is published if either is wrong.
  people = desk.staff()
  mail = io.Folder.open_to_edit(mail_path)

  draft = read_draft(file, people)
  warn_of_empty_groups(draft, people)
  archive.publish(desk, draft)
  deliver(desk, mail, draft.name)
}

fn resend(desk: Office, mail_path: Path, name: Str, who: Str) -> Ending {
  // It goes only to the person who was named, as the latest staff list has them, and only if some
  // section of the newest version applies to them.
  claim before sender.resend(round, _, person) {
    last Office.snapshot(_, name) returned snapshot
      and identical(snapshot, round.snapshot)
      and snapshot.people.has(person)
      and person.name == who
      and not plan.newest(snapshot.versions).view(person.groups).is_empty()
  }

  claim if succeeds {
    (result is :complete) == (last sender.resend returned :done(_))
  }

  claim if succeeds and result is :refused {
    every sender.resend returned visited { visited is :out_of_date }
  }

  if not archive.notice_names(desk).has(name) { return refuse("{name}: there's no such notice") }
  loop {
    round = Round.begin(desk, name)
    snapshot = round.snapshot
    person = snapshot.people.first_where(listed => listed.name == who)
      else return refuse("{name}: {who}: isn't on the staff list")
    if plan.newest(snapshot.versions).view(person.groups).is_empty() {
      return refuse("{name}: {who}: no section applies to them")
    }

    // If the mail can't be opened, that's this one person's failure.
    visited = sender.resend(round, io.Folder.open_to_edit(mail_path), person) catch e {
      :failed("{e}")
    }

    match visited {
      :done(_) => {
        Console.print("{name}, version {snapshot.versions.size}: resent to {who}")
        return :complete
      }
      :failed(why) => {
        complain("{name}: {who}: {why}")
        return :partial
      }
      :out_of_date => {}
    }
  }
}

fn print_report(desk: Office, mail: io.Folder, name: Str) -> Ending {
  made = report.make(desk, mail, name) catch e { return refuse("{e}") }
  for person, why in made.failures { complain("{name}: {person}: {why}") }
  Console.print(made.text)
  if made.failures.is_empty() { :complete } else { :partial }
}

// Calls `work` for the chosen notice, or else for every one. Returns the worst ending.
fn for_each_notice(
  desk: Office,
  mail_path: Path,
  chosen: Name?,
  work: fn(io.Folder, Str) -> Ending,
) -> Ending {
  _ = desk.staff()  // A list that's wrong is refused once, and even if there's no notice.
  mail = io.Folder.open_to_edit(mail_path)
  if chosen is some(name) { return work(mail, name) }
  var worst = Ending.complete
  for name in archive.notice_names(desk) {
    ending = work(mail, name)
    if ending.exit_code > worst.exit_code { worst = ending }
  }

  worst
}

fn run(options: Options) -> Ending {
  // It says that all is well exactly when no notice failed for anyone.
  claim if succeeds {
    (result is :complete)
      == ((every deliver returned ending { ending is :complete })
        and (every resend returned ending { ending is :complete })
        and every print_report returned ending { ending is :complete })
  }

  // No notice is skipped, whatever became of the earlier ones.
  claim if options.command is :deliver(none) | :remind(none, _) {
    after archive.notice_names returned names {
      every name in names { deliver(name: name) called }
    }
  }

  // A notice that's refused publishes nothing, and changes nobody's mail.
  claim before archive.publish(_, published) { last read_draft returned published }
  claim before sender.deliver(_) {
    options.command is :deliver(_) | :remind(_, _) or archive.publish returned _
  }

  // A resend publishes nothing, and is only for the notice and the person that the command names.
  claim before archive.publish(_) { options.command is :send(_) }
  claim before sender.deliver(_) { options.command is not :resend(_, _) }
  claim before resend(_, _, name, who) {
    options.command is :resend(notice_name, person) and name == notice_name and who == person
  }

  claim if succeeds and options.command is :resend(_, _) { resend returned result }

  // Only `remind` asks for reminders, and it waits as long as it was told to.
  claim before sender.deliver(_, _, _, days) {
    if options.command is :remind(_, remind) { days == remind.days } else { days is none }
  }

  desk = Office { folder: options.office.path() }
  mail_path = options.mail.path()
  match options.command {
    :send(file) => send_file(desk, mail_path, file.path())
    :deliver(chosen) =>
      for_each_notice(desk, mail_path, chosen, (mail, name) => deliver(desk, mail, name))
    :remind(chosen, remind) => for_each_notice(
      desk,
      mail_path,
      chosen,
      (mail, name) => deliver(desk, mail, name, remind.days),
    )
    :resend(name, who) => resend(desk, mail_path, name, who)
    :report(chosen) =>
      for_each_notice(desk, mail_path, chosen, (mail, name) => print_report(desk, mail, name))
  }
}

fn main() -> u8 {
  options = cli.read<Options>("errata") catch e { return cli.report(e) }
  ending = run(options) catch e { refuse("{e}") }
  ending.exit_code
}
