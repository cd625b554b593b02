// The folder that senders share:
//
//     staff.csv                      written by hand
//     notices/NOTICE.json            every version of a notice
//     people/PERSON/NOTICE.TAG.json  a person's history of it; the folder is also their lock
//     opened/MAILDIR/LETTER/         an empty folder, for a letter that was found opened in someone
//                                    else's Maildir, under the hash of each of that one's aliases
//     strays/LETTER/                 the same from earlier releases, which didn't say where
//     withdrawn/TAG/LETTER/          an empty folder, for a letter that was withdrawn on someone
//                                    else's turn, until its own person is seen to
import codec
import io
import json { Json }
import sha256
import system
import ./archive { Published }
import ./history { Letter }
import ./notice { Name }
import ./plan { Versions }
import ./records
import ./staff { Person }

pub data Office { folder: Path }

// A file that can be read, but doesn't make sense.
pub data BadFile { path: Text, why: Text }

pub BadFile is Shown {
  fn text(self) -> LogLine { system.unquoted_line("{@path}: {@why}") }
}

fn Office.staff_file(self) -> Path { "{@folder}/staff.csv" }

// The names in one of the office's folders, which are made when they're first needed.
pub fn names_in(folder: Path) -> List<Text> {
  io.list_names(folder) catch io.Error { reason: :missing, .. } { [] }
}

pub fn decode<T: Json + Owned>(path: Path, saved: [u8]) -> T {
  json.decode_saved<T>(saved) catch e { fail BadFile { path: "{path}", why: "{e}" } }
}

pub fn random_name() -> Text { codec.hex(Random.bytes(8)) }

pub fn Office.staff(self) -> List<Person> {
  staff.parse(io.read_text(@staff_file())) catch staff.ListError(e) {
    fail BadFile { path: "{@staff_file()}", why: e.message }
  }
}

// A notice and the staff list, as they were at one time.
pub type Snapshot {
  pub readonly name: Text,
  pub readonly tag: Name,
  pub readonly versions: Versions,
  pub readonly people: List<Person>,
  pub readonly unplaced_strays: Set<Text>,  // seen opened, though nobody knows where
  pub readonly withdrawals: Set<Text>,
  pub readonly stamp: Stamp,
}

// This changes with each new version, and each edit of the staff list.
pub type Stamp { notice_size: Int?, staff: io.Stat? }

pub fn Office.stamp(self, name: Str) -> Stamp {
  Stamp { notice_size: archive.file_size(self, name), staff: io.stat(@staff_file()) }
}

pub fn Office.snapshot(self, name: Str) -> Snapshot {
  claim if succeeds {
    last archive.read_notice(_, name) returned published
      and identical(result.versions, published.versions)
  }

  claim never uses files except [files.read, io.sync_parent, Office.place_old_strays]

  // No notice is delivered under another's name, where it would withdraw its own newer letters.
  claim if succeeds {
    result.name == name and every version in result.versions { version.name == name }
  }

  stamp = @stamp(name)  // This comes first, so that a change during the reads shows later.
  Published { tag, versions } = archive.read_notice(self, name)
  people = @staff()
  unplaced_strays = @place_old_strays(name, tag)
  Snapshot { name, tag, versions, people, unplaced_strays, withdrawals: @withdrawals(tag), stamp }
}

// Puts each note from an earlier release in the Maildir whose history has that stray. This has to
// come before any turn, which may change a history's folder. Returns those that no history has.
fn Office.place_old_strays(self, name: Str, tag: Str) -> Set<Text> {
  claim never uses files except [files.read, Office.note_stray, io.remove_tree]

  noted = Set.of(names_in("{@folder}/strays").filter(letter => letter.contains(tag)))
  if noted.is_empty() { return noted }
  var placed = Set<Text>()

  // If the history that has a note is damaged, the note stays unplaced, and so counts everywhere.
  records.each_history(self, name, tag, if_unreadable: :skip, (_, past) => {
    folder = past.folder else return
    for letter in past.strays.filter(stray => noted.has(stray)) {
      @note_stray(folder, letter)
      _ = placed.add(letter)
    }
  })

  for letter in placed { io.remove_tree("{@folder}/strays/{letter}") }
  noted.difference(placed)
}

// Every letter of a notice that its own person's history has, and not as withdrawn.
pub fn Office.standing_letters(self, snapshot: Snapshot) -> List<Letter> {
  var letters = List<Letter>()

  // A damaged history may be the only record that a letter was opened.
  records.each_history(self, snapshot.name, snapshot.tag, if_unreadable: :stop, (_, past) => {
    letters.append(past.letters.filter(letter => letter.fate is not :withdrawn))
  })

  letters
}

fn Office.strays_folder(self, alias: Str) -> Path {
  "{@folder}/opened/{codec.hex(sha256.sha256(alias))}"
}

// The other people's letters that have been found opened in the Maildir with this alias.
pub fn Office.strays_in(self, alias: Str) -> List<Text> { names_in(@strays_folder(alias)) }

// Whoever has the Maildir next may not be visited until after it's been marked unread again.
pub fn Office.note_stray(self, alias: Str, letter: Str) {
  claim never uses files except [io.make_folders]

  io.make_folders("{@strays_folder(alias)}/{letter}")
}

// The letters that were withdrawn on someone else's turn, and whose own person has yet to hear.
pub fn Office.withdrawals(self, tag: Str) -> Set<Text> {
  Set.of(names_in("{@folder}/withdrawn/{tag}"))
}

pub fn Office.note_withdrawal(self, tag: Str, letter: Str) {
  claim never uses files except [io.make_folders]

  io.make_folders("{@folder}/withdrawn/{tag}/{letter}")
}

// For after their own person's listing has been saved. If one was still there, then only a copy of
// it was withdrawn, and they may yet delete it themselves.
pub fn Office.forget_withdrawals(self, tag: Str, letters: [Text]) {
  claim never uses files except [io.remove]

  for letter in letters {
    io.remove("{@folder}/withdrawn/{tag}/{letter}", durable: false)
  }
}
