// The folder that senders share:
//
//     staff.csv                      written by hand
//     notices/NOTICE.json            every version of a notice
//     people/PERSON/NOTICE.TAG.json  a person's history of it; the folder is also their lock
//     opened/MAILDIR/LETTER/         an empty folder, for a letter that was found opened in someone
//                                    else's Maildir, under the hash of each of that one's aliases
//     strays/LETTER/                 the same from earlier releases, which didn't say where
//     withdrawn/TAG/LETTER/          an empty folder, for a letter that was withdrawn on someone
//                                    else's turn, until its own person is seen to
import codec
import io
import json { Json }
import sha256
import system
import ./history { History, Letter }
import ./notice { Name, Notice }
import ./plan { Versions }
import ./staff { Person }

pub data Office { folder: Path }

// A file that can be read, but doesn't make sense.
pub data BadFile { path: Text, why: Text }

pub BadFile is Shown {
  fn text(self) -> LogLine { system.unquoted_line("{@path}: {@why}") }
}

// The tag is random, so that no other notice has it, even one of the same name in another office.
data Published { tag: Name, versions: Versions }

Published is Json { is_saved = true }

fn Published.add(edit self, draft: Notice) {
  // Letters name their version by number and their notice by tag, so neither ever changes.
  claim @tag == old @tag
  claim identical(@versions, old @versions) or identical(@versions, old @versions + [draft])
  claim plan.newest(@versions) == draft

  // `==` ignores the order of the sections.
  latest = plan.newest(@versions)
  if latest != draft or latest.sections.keys() != draft.sections.keys() { @versions.push(draft) }
}

fn Office.staff_file(self) -> Path { "{@folder}/staff.csv" }
fn Office.notice_file(self, name: Str) -> Path { "{@folder}/notices/{name}.json" }

fn Office.history_file(self, name: Str, tag: Str, person: Str) -> Path {
  "{@folder}/people/{person}/{name}.{tag}.json"
}

// Returns none if they have no history of the notice, or it can't be read.
fn Office.readable_history(self, name: Str, tag: Str, person: Str) -> History? {
  path = @history_file(name, tag, person)
  decode<History>(path, io.read(path)) catch _ { return none }
}

// The names in one of the office's folders, which are made when they're first needed.
fn names_in(folder: Path) -> List<Text> {
  io.list_names(folder) catch io.Error { reason: :missing, .. } { [] }
}

fn decode<T: Json + Owned>(path: Path, saved: [u8]) -> T {
  json.decode_saved<T>(saved) catch e { fail BadFile { path: "{path}", why: "{e}" } }
}

// A copy of a notice's file has the same tag, so each would withdraw the other's letters.
fn decode_notice(name: Str, path: Path, saved: [u8]) -> Published {
  claim if succeeds {
    every version in result.versions { version.name == name }
  }

  published = decode<Published>(path, saved)
  if published.versions.first_where(version => version.name != name) is some(other) {
    fail BadFile { path: "{path}", why: "it holds the notice {other.name}, so move it away" }
  }

  published
}

pub fn random_name() -> Text { codec.hex(Random.bytes(8)) }

pub fn Office.staff(self) -> List<Person> {
  staff.parse(io.read_text(@staff_file())) catch staff.ListError(e) {
    fail BadFile { path: "{@staff_file()}", why: e.message }
  }
}

pub fn Office.notice_names(self) -> List<Text> {
  names_in("{@folder}/notices")
    .filter_map(file => file.strip_suffix(".json"))
    .filter(name => notice.is_name(name))
    .map(name => "{name}")
}

// Makes the draft the newest version of its notice, unless it already is. Senders take turns here.
pub fn Office.publish(self, draft: Notice) {
  claim never uses files except [files.read, io.make_folders, io.update]

  io.make_folders("{@folder}/notices")
  path = @notice_file(draft.name)
  new_tag = random_name()
  io.update(path, contents => {
    var published = if contents is some(saved) {
      decode_notice(draft.name, path, saved)
    } else {
      Published { tag: new_tag, versions: [draft] }
    }

    saved_count = published.versions.size
    published.add(draft)
    if published.versions.size > saved_count {
      @check_nobody_is_ahead(draft.name, published.tag, saved_count)
    }

    json.encode(published).into_bytes()
  })
}

data Outrun { notice: Text, saved_count: Int, person: Text, version: Int }

Outrun is Shown {
  fn text(self) -> LogLine {
    system.unquoted_line(
      "{@notice}: {@person} was sent version {@version}, but the saved notice ends at version "
        + "{@saved_count}, so restore a later copy or move their history away"
    )
  }
}

// If a notice's file was restored from a backup, its next number may have been used. Whoever had
// that version would then seem to have the new one.
fn Office.check_nobody_is_ahead(self, name: Str, tag: Str, saved_count: Int) {
  for person in names_in("{@folder}/people") {
    past = @readable_history(name, tag, person) else continue
    for letter in reverse past.letters {
      if letter.version > saved_count and letter.fate is not :unsent {
        fail Outrun { notice: name, saved_count, person, version: letter.version }
      }
    }
  }
}

// A notice and the staff list, as they were at one time.
pub type Snapshot {
  pub readonly name: Text,
  pub readonly tag: Name,
  pub readonly versions: Versions,
  pub readonly people: List<Person>,
  pub readonly unplaced_strays: Set<Text>,  // seen opened, though nobody knows where
  pub readonly withdrawals: Set<Text>,
  stamp: Stamp,
}

// A notice's file only grows, so its size says whether there's a new version.
data Stamp { notice_size: Int?, staff: io.Stat? }

fn Office.stamp(self, name: Str) -> Stamp {
  Stamp { notice_size: io.stat(@notice_file(name))?.size, staff: io.stat(@staff_file()) }
}

fn Office.read_notice(self, name: Str) -> Published {
  // The versions are synced after they're read, so no power cut can take one of them back.
  claim if succeeds {
    io.read returned _ and after io.read(file) returned _ { io.sync_parent(file) returned _ }
  }

  path = @notice_file(name)
  published = decode_notice(name, path, io.read(path))

  // Its sender may have been killed before it synced. A power cut mustn't undo a version once it
  // has been mailed, or its number would be used again.
  io.sync_parent(path)
  published
}

pub fn Office.snapshot(self, name: Str) -> Snapshot {
  claim if succeeds {
    last Office.read_notice(_, name) returned published
      and identical(result.versions, published.versions)
  }

  claim never uses files except [files.read, io.sync_parent, Office.place_old_strays]

  // No notice is delivered under another's name, where it would withdraw its own newer letters.
  claim if succeeds {
    result.name == name and every version in result.versions { version.name == name }
  }

  stamp = @stamp(name)  // This comes first, so that a change during the reads shows later.
  Published { tag, versions } = @read_notice(name)
  people = @staff()
  unplaced_strays = @place_old_strays(name, tag)
  Snapshot { name, tag, versions, people, unplaced_strays, withdrawals: @withdrawals(tag), stamp }
}

// Puts each note from an earlier release in the Maildir whose history has that stray. This has to
// come before any turn, which may change a history's folder. Returns those that no history has.
fn Office.place_old_strays(self, name: Str, tag: Str) -> Set<Text> {
  claim never uses files except [files.read, Office.note_stray, io.remove_tree]

  noted = Set.of(names_in("{@folder}/strays").filter(letter => letter.contains(tag)))
  if noted.is_empty() { return noted }
  var placed = Set<Text>()
  for person in names_in("{@folder}/people") {
    past = @readable_history(name, tag, person) else continue
    folder = past.folder else continue
    for letter in past.strays.filter(stray => noted.has(stray)) {
      @note_stray(folder, letter)
      _ = placed.add(letter)
    }
  }

  for letter in placed { io.remove_tree("{@folder}/strays/{letter}") }
  noted.difference(placed)
}

// One person's history of one notice. Every other run stays out of their mail until it's dropped.
pub type Record { pub readonly history: History, path: Path, _lock: io.Lock }

// Waits for a turn with this person. Returns none if the snapshot is out of date by then, since a
// slow sender could otherwise put an older version, or older groups, in place of a newer sender's.
pub fn Office.take_turn(self, snapshot: Snapshot, person: Person) -> Record? {
  // The history is synced after it's read, so no power cut can take it back either.
  claim if succeeds and result is not none {
    after io.read(file) returned _ { io.sync_parent(file) returned _ }
  }

  // It's read under the person's lock, and only if the snapshot is still current by then.
  claim before Office.stamp(_, name) { name == snapshot.name and io.lock returned _ }
  claim before io.read(_) { last Office.stamp returned snapshot.stamp }
  claim never uses files except [files.read, io.make_folders, io.lock, io.sync_parent, Record.save]

  // It's about the Maildir that the person has now.
  claim if succeeds and result is some(turn) { turn.history.folder == person.folder }

  folder: Path = "{@folder}/people/{person.name}"
  io.make_folders(folder)
  lock = io.lock("{folder}/")
  if @stamp(snapshot.name) != snapshot.stamp { return none }

  path = @history_file(snapshot.name, snapshot.tag, person.name)
  past = decode<History>(path, io.read(path)) catch io.Error { reason: :missing, .. } {
    History { folder: person.folder }
  }

  if past.letters.any(letter => letter.version > snapshot.versions.size) {
    fail BadFile { path: "{path}", why: "it has a version that the notice doesn't" }
  }

  if past.counted_from > past.letters.size {
    fail BadFile { path: "{path}", why: "it counts reminders from a letter that it doesn't have" }
  }

  // The run that saved it may have been killed before it synced. If we discarded a withdrawn file
  // and a power cut then undid that save, the letter would look lost.
  io.sync_parent(path)
  var record = Record { history: past, path, _lock: lock }
  record.save(record.history.for_folder(person.folder))
  record
}

// The Maildir that someone's history was last about, if they have one that can be read.
fn Office.saved_folder(self, snapshot: Snapshot, person: Str) -> Text? {
  @readable_history(snapshot.name, snapshot.tag, person)?.folder
}

// The others whose histories don't yet say that this person has been given their Maildir. One that
// can't be read is left out, since `standing_letters` then fails before their letter is withdrawn.
pub fn Office.displaced_by(self, snapshot: Snapshot, person: Person) -> List<Person> {
  if @saved_folder(snapshot, person.name) == person.folder { return [] }
  snapshot.people.filter(other => @saved_folder(snapshot, other.name) == person.folder)
}

// Every letter of a notice that its own person's history has, and not as withdrawn, even if they've
// left. It takes no lock, since a history is saved whole, and never forgets an opened letter.
pub fn Office.standing_letters(self, snapshot: Snapshot) -> List<Letter> {
  var letters = List<Letter>()
  for person in io.list_names("{@folder}/people") {
    path = @history_file(snapshot.name, snapshot.tag, person)
    saved = io.read(path) catch io.Error { reason: :missing | :not_folder, .. } { continue }
    past = decode<History>(path, saved)
    letters.append(past.letters.filter(letter => letter.fate is not :withdrawn))
  }

  letters
}

fn Office.strays_folder(self, alias: Str) -> Path {
  "{@folder}/opened/{codec.hex(sha256.sha256(alias))}"
}

// The other people's letters that have been found opened in the Maildir with this alias.
pub fn Office.strays_in(self, alias: Str) -> List<Text> { names_in(@strays_folder(alias)) }

// Whoever has the Maildir next may not be visited until after it's been marked unread again.
pub fn Office.note_stray(self, alias: Str, letter: Str) {
  claim never uses files except [io.make_folders]

  io.make_folders("{@strays_folder(alias)}/{letter}")
}

// The letters that were withdrawn on someone else's turn, and whose own person has yet to hear.
pub fn Office.withdrawals(self, tag: Str) -> Set<Text> {
  Set.of(names_in("{@folder}/withdrawn/{tag}"))
}

pub fn Office.note_withdrawal(self, tag: Str, letter: Str) {
  claim never uses files except [io.make_folders]

  io.make_folders("{@folder}/withdrawn/{tag}/{letter}")
}

// For after their own person's listing has been saved. If one was still there, then only a copy of
// it was withdrawn, and they may yet delete it themselves.
pub fn Office.forget_withdrawals(self, tag: Str, letters: [Text]) {
  claim never uses files except [io.remove]

  for letter in letters {
    io.remove("{@folder}/withdrawn/{tag}/{letter}", durable: false)
  }
}

pub fn Record.save(edit self, take updated: History) {
  // A record's history changes only once the new one is on the disk.
  claim @history == if succeeds { old updated } else { old @history }
  claim if @history != old @history { io.save(_, _, true) returned _ }
  claim before io.save(_, contents) { contents == json.encode(old updated).bytes }
  claim never uses files except [io.save]

  if updated == @history { return }
  io.save(@path, json.encode(updated))
  @history = updated
}
