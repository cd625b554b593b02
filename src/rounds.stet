// Takes a turn with one person, or with everyone on the staff list, for a sender or a report.
import io
import tasks
import ./copies { Copy }
import ./hearsay { LetterCache, Notes }
import ./history { History }
import ./maildir { Maildir }
import ./office { Office, Snapshot }
import ./records { Record }
import ./staff { Person }

// A visit mostly waits for the disk to sync, so several go on at once.
const visits_at_once = 16

// What the turns of one round have in common.
pub type Round {
  pub readonly desk: Office,
  pub readonly snapshot: Snapshot,
  pub readonly notes: Notes,
}

// A run has one round at a time.
pub fn Round.begin(desk: Office, name: Str) -> Round {
  claim if succeeds {
    last Office.snapshot(_, name) returned taken
      and identical(result.snapshot, taken)
      and result.notes.tag == taken.tag
  }

  // No round goes by histories that were read in an earlier one.
  claim if succeeds { LetterCache.clear called }

  LetterCache.clear()
  snapshot = desk.snapshot(name)
  notes = Notes.upgrade_and_read(desk, snapshot)
  Round { desk, snapshot, notes }
}

pub type Visit<T> =
  | done(T)
  | failed(why: Text)
  | out_of_date  // the notice or the staff list has changed, so begin another round

// Returns a result for each of the snapshot's people. One person's failure doesn't stop the others.
pub fn visit_everyone<T: Owned, E: Shown>(
  round: Round,
  mail: io.Folder,
  visit: concurrent fn(Person, Maildir, edit Record) -> T fails E,
) -> List<Visit<T>> {
  tasks.map(round.snapshot.people, max_tasks: visits_at_once, person => {
    visit_one(round, mail, person, visit)
  })
}

pub fn visit_one<T: Owned, E: Shown>(
  round: Round,
  mail: io.Folder,
  person: Person,
  visit: fn(Person, Maildir, edit Record) -> T fails E,
) -> Visit<T> {
  {
    var record = records.take_turn(round.desk, round.snapshot, person) else return :out_of_date
    maildir = Maildir.open(mail, person.folder)

    // A run that was killed during a move may not have synced it, and we're about to rely on it.
    if record.history.letters.any(letter => letter.fate is :sending | :moving) { maildir.sync() }
    Visit<T>.done(visit(person, maildir, edit record))
  } catch e {
    :failed("{e}")
  }
}

pub type Visitor = sender | report

// Lists a person's Maildir, and saves what that shows in their history. Returns the listing.
pub fn Round.catch_up(self, maildir: Maildir, edit record: Record, visitor: Visitor) -> List<Copy> {
  // The listing waits for every letter that's expected.
  claim before Maildir.find(_, tag, awaited) {
    tag == @snapshot.tag and awaited == (old record).history.expected()
  }

  // Nothing is observed before that listing has been compared with what other turns found.
  claim before History.observe(past, found, elsewhere) {
    past == (old record).history
      and last Maildir.find returned found
      and last Notes.exchange(_, past, found) returned elsewhere
  }

  // What it shows is saved.
  claim if succeeds {
    last Maildir.find returned result
      and last History.observe(_, result) returned past
      and last Record.save(_, saved) returned _
      and saved == past
      and record.history == past
  }

  found = maildir.find(@snapshot.tag, record.history.expected())
  elsewhere = @notes.exchange(record.history, found, maildir)
  record.save(record.history.observe(found, elsewhere))

  // A report leaves the note of a letter that's gone, since it tells a running sender to go back.
  settled = elsewhere.withdrawn.filter(letter => {
    visitor is :sender or found.any(one => one.letter == letter)
  })

  @notes.forget_withdrawn(settled)
  found
}
