// The folder that senders share:
//
//     staff.csv                      written by hand
//     notices/NOTICE.json            every version of a notice
//     people/PERSON/NOTICE.TAG.json  a person's history of it; the folder is also their lock
//     opened/MAILDIR/LETTER/         an empty folder, for a letter that was found opened in someone
//                                    else's Maildir, under the hash of each of that one's aliases
//     strays/LETTER/                 the same from earlier releases, which didn't say where
//     withdrawn/TAG/LETTER/          an empty folder, for a letter that was withdrawn on someone
//                                    else's turn, until its own person is seen to
import codec
import io
import json { Json }
import sha256
import system
import ./history { Letter }
import ./notice { Name, Notice }
import ./plan { Versions }
import ./records
import ./staff { Person }

pub data Office { folder: Path }

// A file that can be read, but doesn't make sense.
pub data BadFile { path: Text, why: Text }

pub BadFile is Shown {
  fn text(self) -> LogLine { system.unquoted_line("{@path}: {@why}") }
}

// The tag is random, so that no other notice has it, even one of the same name in another office.
data Published { tag: Name, versions: Versions }

Published is Json { is_saved = true }

fn Published.add(edit self, draft: Notice) {
  // Letters name their version by number and their notice by tag, so neither ever changes.
  claim @tag == old @tag
  claim identical(@versions, old @versions) or identical(@versions, old @versions + [draft])
  claim plan.newest(@versions) == draft

  // `==` ignores the order of the sections.
  latest = plan.newest(@versions)
  if latest != draft or latest.sections.keys() != draft.sections.keys() { @versions.push(draft) }
}

fn Office.staff_file(self) -> Path { "{@folder}/staff.csv" }
fn Office.notice_file(self, name: Str) -> Path { "{@folder}/notices/{name}.json" }

// The names in one of the office's folders, which are made when they're first needed.
pub fn names_in(folder: Path) -> List<Text> {
  io.list_names(folder) catch io.Error { reason: :missing, .. } { [] }
}

pub fn decode<T: Json + Owned>(path: Path, saved: [u8]) -> T {
  json.decode_saved<T>(saved) catch e { fail BadFile { path: "{path}", why: "{e}" } }
}

// A copy of a notice's file has the same tag, so each would withdraw the other's letters.
fn decode_notice(name: Str, path: Path, saved: [u8]) -> Published {
  claim if succeeds {
    every version in result.versions { version.name == name }
  }

  published = decode<Published>(path, saved)
  if published.versions.first_where(version => version.name != name) is some(other) {
    fail BadFile { path: "{path}", why: "it holds the notice {other.name}, so move it away" }
  }

  published
}

pub fn random_name() -> Text { codec.hex(Random.bytes(8)) }

pub fn Office.staff(self) -> List<Person> {
  staff.parse(io.read_text(@staff_file())) catch staff.ListError(e) {
    fail BadFile { path: "{@staff_file()}", why: e.message }
  }
}

pub fn Office.notice_names(self) -> List<Text> {
  names_in("{@folder}/notices")
    .filter_map(file => file.strip_suffix(".json"))
    .filter(name => notice.is_name(name))
    .map(name => "{name}")
}

// Makes the draft the newest version of its notice, unless it already is. Senders take turns here.
pub fn Office.publish(self, draft: Notice) {
  claim never uses files except [files.read, io.make_folders, io.update]

  io.make_folders("{@folder}/notices")
  path = @notice_file(draft.name)
  new_tag = random_name()
  io.update(path, contents => {
    var published = if contents is some(saved) {
      decode_notice(draft.name, path, saved)
    } else {
      Published { tag: new_tag, versions: [draft] }
    }

    saved_count = published.versions.size
    published.add(draft)
    if published.versions.size > saved_count {
      @check_nobody_is_ahead(draft.name, published.tag, saved_count)
    }

    json.encode(published).into_bytes()
  })
}

data Outrun { notice: Text, saved_count: Int, person: Text, version: Int }

Outrun is Shown {
  fn text(self) -> LogLine {
    system.unquoted_line(
      "{@notice}: {@person} was sent version {@version}, but the saved notice ends at version "
        + "{@saved_count}, so restore a later copy or move their history away"
    )
  }
}

// If a notice's file was restored from a backup, its next number may have been used. Whoever had
// that version would then seem to have the new one.
fn Office.check_nobody_is_ahead(self, name: Str, tag: Str, saved_count: Int) {
  // One person's damaged history mustn't keep a new version from everyone else.
  records.each_history(self, name, tag, if_unreadable: :skip, (person, past) => {
    for letter in reverse past.letters {
      if letter.version > saved_count and letter.fate is not :unsent {
        fail Outrun { notice: name, saved_count, person, version: letter.version }
      }
    }
  })
}

// A notice and the staff list, as they were at one time.
pub type Snapshot {
  pub readonly name: Text,
  pub readonly tag: Name,
  pub readonly versions: Versions,
  pub readonly people: List<Person>,
  pub readonly unplaced_strays: Set<Text>,  // seen opened, though nobody knows where
  pub readonly withdrawals: Set<Text>,
  pub readonly stamp: Stamp,
}

// A notice's file only grows, so its size says whether there's a new version.
pub type Stamp { notice_size: Int?, staff: io.Stat? }

pub fn Office.stamp(self, name: Str) -> Stamp {
  Stamp { notice_size: io.stat(@notice_file(name))?.size, staff: io.stat(@staff_file()) }
}

fn Office.read_notice(self, name: Str) -> Published {
  // The versions are synced after they're read, so no power cut can take one of them back.
  claim if succeeds {
    io.read returned _ and after io.read(file) returned _ { io.sync_parent(file) returned _ }
  }

  path = @notice_file(name)
  published = decode_notice(name, path, io.read(path))

  // Its sender may have been killed before it synced. A power cut mustn't undo a version once it
  // has been mailed, or its number would be used again.
  io.sync_parent(path)
  published
}

pub fn Office.snapshot(self, name: Str) -> Snapshot {
  claim if succeeds {
    last Office.read_notice(_, name) returned published
      and identical(result.versions, published.versions)
  }

  claim never uses files except [files.read, io.sync_parent, Office.place_old_strays]

  // No notice is delivered under another's name, where it would withdraw its own newer letters.
  claim if succeeds {
    result.name == name and every version in result.versions { version.name == name }
  }

  stamp = @stamp(name)  // This comes first, so that a change during the reads shows later.
  Published { tag, versions } = @read_notice(name)
  people = @staff()
  unplaced_strays = @place_old_strays(name, tag)
  Snapshot { name, tag, versions, people, unplaced_strays, withdrawals: @withdrawals(tag), stamp }
}

// Puts each note from an earlier release in the Maildir whose history has that stray. This has to
// come before any turn, which may change a history's folder. Returns those that no history has.
fn Office.place_old_strays(self, name: Str, tag: Str) -> Set<Text> {
  claim never uses files except [files.read, Office.note_stray, io.remove_tree]

  noted = Set.of(names_in("{@folder}/strays").filter(letter => letter.contains(tag)))
  if noted.is_empty() { return noted }
  var placed = Set<Text>()

  // If the history that has a note is damaged, the note stays unplaced, and so counts everywhere.
  records.each_history(self, name, tag, if_unreadable: :skip, (_, past) => {
    folder = past.folder else return
    for letter in past.strays.filter(stray => noted.has(stray)) {
      @note_stray(folder, letter)
      _ = placed.add(letter)
    }
  })

  for letter in placed { io.remove_tree("{@folder}/strays/{letter}") }
  noted.difference(placed)
}

// Every letter of a notice that its own person's history has, and not as withdrawn.
pub fn Office.standing_letters(self, snapshot: Snapshot) -> List<Letter> {
  var letters = List<Letter>()

  // A damaged history may be the only record that a letter was opened.
  records.each_history(self, snapshot.name, snapshot.tag, if_unreadable: :stop, (_, past) => {
    letters.append(past.letters.filter(letter => letter.fate is not :withdrawn))
  })

  letters
}

fn Office.strays_folder(self, alias: Str) -> Path {
  "{@folder}/opened/{codec.hex(sha256.sha256(alias))}"
}

// The other people's letters that have been found opened in the Maildir with this alias.
pub fn Office.strays_in(self, alias: Str) -> List<Text> { names_in(@strays_folder(alias)) }

// Whoever has the Maildir next may not be visited until after it's been marked unread again.
pub fn Office.note_stray(self, alias: Str, letter: Str) {
  claim never uses files except [io.make_folders]

  io.make_folders("{@strays_folder(alias)}/{letter}")
}

// The letters that were withdrawn on someone else's turn, and whose own person has yet to hear.
pub fn Office.withdrawals(self, tag: Str) -> Set<Text> {
  Set.of(names_in("{@folder}/withdrawn/{tag}"))
}

pub fn Office.note_withdrawal(self, tag: Str, letter: Str) {
  claim never uses files except [io.make_folders]

  io.make_folders("{@folder}/withdrawn/{tag}/{letter}")
}

// For after their own person's listing has been saved. If one was still there, then only a copy of
// it was withdrawn, and they may yet delete it themselves.
pub fn Office.forget_withdrawals(self, tag: Str, letters: [Text]) {
  claim never uses files except [io.remove]

  for letter in letters {
    io.remove("{@folder}/withdrawn/{tag}/{letter}", durable: false)
  }
}
