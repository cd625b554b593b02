// Who has opened which version of a notice.
import io
import unicode
import ./copies { Copy }
import ./hearsay { Notes }
import ./history { History, Letter, Version }
import ./maildir { Maildir }
import ./office { Office, Snapshot }
import ./plan { Versions }
import ./records { Record }
import ./rounds { Round }
import ./staff { Person }

table Status  | words: Str {
  up_to_date  | "up to date"
  waiting     | "yet to read"
  deleted     | "deleted, perhaps unread"
  unaffected  | "doesn't apply"
  undelivered | "needs delivery"
}

data Row { opened: List<Version>, unread: List<Letter>, status: Status, reminders: Int }

fn opened_versions(past: History) -> List<Version> {
  claim every version: Version {
    result.has(version) == any letter in past.letters {
      letter.fate is :opened and letter.absence is none and letter.version == version
    }
  }

  var versions = List<Version>()
  for letter in past.letters {
    if letter.counts_as_opened() { versions.push_unique(letter.version) }
  }

  versions
}

fn status_of(past: History, found: [Copy], versions: Versions, person: Person) -> Status {
  spec wanted = versions[versions.size - 1].view(person.groups)
  spec is_any_waiting = any one in found { plan.is_waiting(one, found, past) }

  // Nobody is called up to date unless a letter that they opened has all of their newest sections.
  claim if result is :up_to_date {
    any letter in past.letters {
      letter.counts_as_opened() and plan.view_after(letter, versions) == wanted
    }
  }

  // Nor unless the last that they were told of each section, in what they opened, is still true.
  claim if result is :up_to_date {
    every heading: Text {
      plan.last_told(past.letters.filter(letter => letter.fate is :opened), versions, heading)
        == wanted.get(heading)
    }
  }

  // With nothing waiting, the last letter that they may have read decides it.
  claim if not is_any_waiting {
    result == match plan.last_read(past) {
      none => if wanted.is_empty() and not plan.was_resent(past) {
        Status.unaffected
      } else {
        Status.undelivered
      }
      some(last) => if plan.is_in_doubt(last, past)
          or plan.is_owed_whole(past)
          or plan.is_misled(past, versions)
          or plan.view_after(last, versions) != wanted {
        Status.undelivered
      } else if last.fate is :opened {
        Status.up_to_date
      } else {
        Status.deleted
      }
    }
  }

  claim if is_any_waiting { result is :waiting | :undelivered }

  if plan.next_step(past, found, versions, person.groups) is not :rest { return :undelivered }
  if plan.need(past, versions, person.groups) is not :nothing { return :waiting }
  last = plan.last_read(past) else return :unaffected
  if last.fate is :opened { :up_to_date } else { :deleted }
}

// What's seen is saved, so that a letter still counts as opened after its reader deletes it.
fn visit(round: Round, maildir: Maildir, edit record: Record, person: Person) -> Row {
  // The row comes from a listing that waited for every letter that was expected, and is saved.
  claim before Maildir.find(_, tag, awaited) {
    tag == round.snapshot.tag and awaited == (old record).history.expected()
  }

  claim if succeeds {
    last Maildir.find returned found
      and last Notes.exchange returned elsewhere
      and record.history == (old record).history.observe(found, elsewhere)
      and result.opened == opened_versions(record.history)
      and result.status == status_of(record.history, found, round.snapshot.versions, person)
      and result.reminders == record.history.reminder_count()
  }

  found = round.catch_up(maildir, edit record, :report)
  Row {
    opened: opened_versions(record.history),
    unread: record.history.letters.filter(letter => letter.fate is :unread),
    status: status_of(record.history, found, round.snapshot.versions, person),
    reminders: record.history.reminder_count(),
  }
}

fn cell(items: [Text]) -> Text {
  if items.is_empty() { "-" } else { items.join(", ") }
}

fn Row.cells(self) -> List<Text> {
  unread = @unread.map(letter => {
    if letter.corrects is none { "{letter.version}" } else { "{letter.version} (correction)" }
  })

  shows_count = @reminders > 0 and @status is :waiting | :deleted
  count = if shows_count { " ({@reminders.with_noun("reminder")})" } else { "" }
  [cell(@opened.map(version => "{version}")), cell(unread), "{@status.words}{count}"]
}

pub data Report { text: Text, failures: Map<Text, Text> }

pub fn make(desk: Office, mail: io.Folder, name: Str) -> Report {
  // A report changes nobody's mail.
  claim never uses files except [
    files.read,
    Maildir.sync,
    Notes.forget_withdrawn,
    Notes.upgrade_and_read,
    hearsay.note_opened,
    hearsay.note_withdrawn,
    Office.snapshot,
    records.take_turn,
    Record.save,
  ]

  loop {
    round = Round.begin(desk, name)
    visits = rounds.visit_everyone(round, mail, (person, maildir, edit record) => {
      visit(round, maildir, edit record, person)
    })

    if not visits.any(result => result is :out_of_date) { return tabulate(round.snapshot, visits) }
  }
}

fn tabulate(snapshot: Snapshot, visits: [rounds.Visit<Row>]) -> Report {
  var rows: List<List<Text>> = [["PERSON", "OPENED", "UNREAD", "STATUS"]]
  var failures = Map<Text, Text>()
  for index, person in snapshot.people {
    match visits[index] {
      :done(row) => rows.push([person.name] + row.cells())
      :failed(why) => {
        rows.push([person.name, "?", "?", "couldn't be checked"])
        failures[person.name] = why
      }
      :out_of_date => panic("an unfinished round is started again")
    }
  }

  title =
    "{snapshot.name}, version {snapshot.versions.size}: {plan.newest(snapshot.versions).subject}"
  Report { text: "{title}\n{unicode.format_table(rows, [])}", failures }
}
