// Takes a turn with one person, or with everyone on the staff list.
import io
import tasks
import ./maildir { Maildir }
import ./office { Office, Snapshot }
import ./records { Record }
import ./staff { Person }

// A visit mostly waits for the disk to sync, so several go on at once.
const visits_at_once = 16

pub type Visit<T> =
  | done(T)
  | failed(why: Text)
  | out_of_date  // the notice or the staff list has changed, so start again with a new snapshot

// Returns a result for each of the snapshot's people. One person's failure doesn't stop the others.
pub fn visit_everyone<T: Owned, E: Shown>(
  desk: Office,
  mail: io.Folder,
  snapshot: Snapshot,
  visit: concurrent fn(Person, Maildir, edit Record) -> T fails E,
) -> List<Visit<T>> {
  tasks.map(snapshot.people, max_tasks: visits_at_once, person => {
    visit_one(desk, mail, snapshot, person, visit)
  })
}

pub fn visit_one<T: Owned, E: Shown>(
  desk: Office,
  mail: io.Folder,
  snapshot: Snapshot,
  person: Person,
  visit: fn(Person, Maildir, edit Record) -> T fails E,
) -> Visit<T> {
  {
    var record = records.take_turn(desk, snapshot, person) else return :out_of_date
    maildir = Maildir.open(mail, person.folder)

    // A run that was killed during a move may not have synced it, and we're about to rely on it.
    if record.history.letters.any(letter => letter.fate is :sending | :moving) { maildir.sync() }
    Visit<T>.done(visit(person, maildir, edit record))
  } catch e {
    :failed("{e}")
  }
}
