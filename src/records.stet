// The histories in the office's people/ folder: one person's, under their lock, or everyone's.
import io
import json
import ./history { History }
import ./office { BadFile, Office, Snapshot, decode }
import ./staff { Person }

fn history_file(desk: Office, name: Str, tag: Str, person: Str) -> Path {
  "{desk.folder}/people/{person}/{name}.{tag}.json"
}

// One person's history of one notice. Every other run stays out of their mail until it's dropped.
pub type Record { pub readonly history: History, path: Path, _lock: io.Lock }

// Waits for a turn with this person. Returns none if the snapshot is out of date by then, since a
// slow sender could otherwise put an older version, or older groups, in place of a newer sender's.
pub fn take_turn(desk: Office, snapshot: Snapshot, person: Person) -> Record? {
  // The history is synced after it's read, so no power cut can take it back either.
  claim if succeeds and result is not none {
    after io.read(file) returned _ { io.sync_parent(file) returned _ }
  }

  // It's read under the person's lock, and only if the snapshot is still current by then.
  claim before Office.stamp(_, name) { name == snapshot.name and io.lock returned _ }
  claim before io.read(_) { last Office.stamp returned snapshot.stamp }
  claim never uses files except [files.read, io.make_folders, io.lock, io.sync_parent, Record.save]

  // It's about the Maildir that the person has now.
  claim if succeeds and result is some(turn) { turn.history.folder == person.folder }

  folder: Path = "{desk.folder}/people/{person.name}"
  io.make_folders(folder)
  lock = io.lock("{folder}/")
  if desk.stamp(snapshot.name) != snapshot.stamp { return none }

  path = history_file(desk, snapshot.name, snapshot.tag, person.name)
  past = decode<History>(path, io.read(path)) catch io.Error { reason: :missing, .. } {
    History { folder: person.folder }
  }

  if past.letters.any(letter => letter.version > snapshot.versions.size) {
    fail BadFile { path: "{path}", why: "it has a version that the notice doesn't" }
  }

  if past.counted_from > past.letters.size {
    fail BadFile { path: "{path}", why: "it counts reminders from a letter that it doesn't have" }
  }

  // The run that saved it may have been killed before it synced. If we discarded a withdrawn file
  // and a power cut then undid that save, the letter would look lost.
  io.sync_parent(path)
  var record = Record { history: past, path, _lock: lock }
  record.save(record.history.for_folder(person.folder))
  record
}

pub fn Record.save(edit self, take updated: History) {
  // A record's history changes only once the new one is on the disk.
  claim @history == if succeeds { old updated } else { old @history }
  claim if @history != old @history { io.save(_, _, true) returned _ }
  claim before io.save(_, contents) { contents == json.encode(old updated).bytes }
  claim never uses files except [io.save]

  if updated == @history { return }
  io.save(@path, json.encode(updated))
  @history = updated
}

// What to do about a history that's damaged or can't be read. Its own person fails either way.
pub type IfUnreadable =
  | skip  // for a caller that runs before everyone's turns, and mustn't hold them all up
  | stop  // for one that could destroy an opened message if it missed one

// Returns none if they have no history of the notice. It takes no lock, since a history is saved
// whole.
fn peek(desk: Office, name: Str, tag: Str, person: Str, if_unreadable: IfUnreadable) -> History? {
  path = history_file(desk, name, tag, person)
  decode<History>(path, io.read(path)) catch e {
    if if_unreadable is :skip or e is io.Error { reason: :missing | :not_folder, .. } {
      return none
    }

    fail e
  }
}

// Calls `visit` with each person who has a history of the notice, even if they've left the staff
// list, and with that history.
pub fn each_history<E>(
  desk: Office,
  name: Str,
  tag: Str,
  if_unreadable: IfUnreadable,
  visit: fn(Str, History) fails E,
) {
  folder: Path = "{desk.folder}/people"
  people = if if_unreadable is :skip { office.names_in(folder) } else { io.list_names(folder) }
  for person in people {
    if peek(desk, name, tag, person, if_unreadable) is some(past) { visit(person, past) }
  }
}

// The others whose histories don't yet say that this person has been given their Maildir.
pub fn displaced_by(desk: Office, snapshot: Snapshot, person: Person) -> List<Person> {
  if saved_folder(desk, snapshot, person) == person.folder { return [] }
  snapshot.people.filter(other => saved_folder(desk, snapshot, other) == person.folder)
}

// One that can't be read is skipped, since its letters aren't withdrawn while that lasts.
fn saved_folder(desk: Office, snapshot: Snapshot, person: Person) -> Text? {
  peek(desk, snapshot.name, snapshot.tag, person.name, if_unreadable: :skip)?.folder
}
