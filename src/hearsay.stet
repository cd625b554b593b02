// What one person's turn has to hear from other people's.
//
// A stray is a letter in a Maildir that isn't its addressee's, because the staff list changed or
// mail was moved or copied. A sender withdraws an unread stray. But a letter that's marked unread
// again looks like any other, and has to be kept. So four records say that one was seen opened:
//
// - Its addressee's history, if they opened it. That counts in every Maildir, since any copy may be
//   the file that they opened. `LetterCache` only saves reading the histories again.
// - `History.opened_strays`, in the history of whoever had the Maildir. That follows the person, so
//   it still counts after they and their mail move to another Maildir.
// - opened/HASH/LETTER/ in the office, under the hash of each of the Maildir's aliases. That stays
//   with the Maildir, so it counts for whoever has it next, even the letter's addressee.
// - strays/LETTER/, which earlier releases wrote without saying where. Each is moved to opened/ if
//   a history says where, and otherwise counts everywhere.
//
// One more says that a stray was withdrawn:
//
// - withdrawn/TAG/LETTER/, which lasts until its addressee's next turn. Without it they'd seem to
//   have deleted the letter, and would get no other.
//
// Each note in the office is an empty folder, so any run can add one without a lock.
import codec
import io
import sha256
import ./copies { Copy }
import ./history { Hearsay, History, Letter }
import ./maildir { Maildir }
import ./office { Office, Snapshot, names_in }
import ./records

// The office's notes about one notice, for one round of turns.
pub type Notes {
  desk: Office,
  notice: Text,
  pub readonly tag: Text,
  opened_anywhere: Set<Text>,         // what's left in strays/
  pub readonly withdrawn: Set<Text>,  // as the round began
}

// This has to come before the round's first turn, which may change a history's folder.
pub fn Notes.upgrade_and_read(desk: Office, snapshot: Snapshot) -> Notes {
  claim if succeeds { result.tag == snapshot.tag }
  claim never uses files except [files.read, note_opened, io.remove_tree]

  opened_anywhere = place_old_notes(desk, snapshot)
  withdrawn = read_withdrawn(desk, snapshot.tag)
  Notes { desk, notice: snapshot.name, tag: snapshot.tag, opened_anywhere, withdrawn }
}

// Notes the strays in this listing that are opened or withdrawn, and returns what other turns have
// found that bears on it.
pub fn Notes.exchange(self, past: History, found: [Copy], maildir: Maildir) -> Hearsay {
  claim if succeeds { Notes.add_withdrawn_strays(_, past, found) returned _ }

  // This person hears of each letter of theirs that was withdrawn for someone else, and no other.
  claim if succeeds {
    every name: Text {
      result.withdrawn.has(name)
        == (@withdrawn.has(name) and any letter in past.letters { letter.name == name })
    }
  }

  @add_withdrawn_strays(past, found)
  strays = found.filter(one => not past.has_letter(one.letter))
  var opened_here = copy @opened_anywhere
  for alias in maildir.aliases() {
    noted = read_opened(@desk, alias)
    for one in strays {
      if one.state() is :opened and not noted.has(one.letter) {
        note_opened(@desk, alias, one.letter)
      }
    }

    opened_here.add_all(noted)
  }

  unread = found.filter(one => one.state() is :unread).map(one => one.letter)
  unexpected = unread.filter(letter => not past.accounts_for(letter))
  Hearsay {
    opened: opened_here.keys() + @opened_by_addressees(unexpected),
    withdrawn: past.letters.map(letter => letter.name).filter(name => @withdrawn.has(name)),
  }
}

fn opened_folder(desk: Office, alias: Str) -> Path {
  "{desk.folder}/opened/{codec.hex(sha256.sha256(alias))}"
}

fn read_opened(desk: Office, alias: Str) -> Set<Text> {
  Set.of(names_in(opened_folder(desk, alias)))
}

fn note_opened(desk: Office, alias: Str, letter: Str) {
  claim never uses files except [io.make_folders]

  io.make_folders("{opened_folder(desk, alias)}/{letter}")
}

// Moves each note in strays/ to the Maildir whose history has that stray. Returns the rest.
fn place_old_notes(desk: Office, snapshot: Snapshot) -> Set<Text> {
  folder: Path = "{desk.folder}/strays"
  noted = Set.of(names_in(folder).filter(letter => letter.contains(snapshot.tag)))
  if noted.is_empty() { return noted }
  var placed = Set<Text>()

  // If the history that has a note is damaged, the note stays, and so counts everywhere.
  records.each_history(desk, snapshot.name, snapshot.tag, if_unreadable: :skip, (_, past) => {
    alias = past.folder else return
    for letter in past.opened_strays.filter(stray => noted.has(stray)) {
      note_opened(desk, alias, letter)
      _ = placed.add(letter)
    }
  })

  for letter in placed { io.remove_tree("{folder}/{letter}") }
  noted.difference(placed)
}

// A round's turns share this, so that every history isn't read again for each person.
pub shared port LetterCache = SentLetters { opened_among, fill, clear }

default LetterCache = SentLetters {}

// The letters in everyone's histories, less the withdrawn ones, which have no file to ask about.
pub data SentLetters { by_id: Map<Text, Letter>? = none }  // none until they've been read

// A file whose time was renamed looks like a letter that no history has. It's kept as opened too.
pub fn SentLetters.opened_among(self, names: [Text]) -> List<Text>? {
  by_id = try @by_id
  names.filter(name => {
    by_id.get(copies.id_of(name)) is some(sent) and (sent.fate is :opened or sent.name != name)
  })
}

pub fn SentLetters.fill(edit self, letters: [Letter]) {
  @by_id = Map.of(letters, letter => ("{copies.id_of(letter.name)}", letter))
}

pub fn SentLetters.clear(edit self) { @by_id = none }

// Usually there's no letter to ask about, and no history is read.
fn Notes.opened_by_addressees(self, names: [Text]) -> List<Text> {
  if names.is_empty() { return [] }
  if LetterCache.opened_among(names) is some(opened) { return opened }
  var sent = List<Letter>()

  // A damaged history may be the only record that one of these was opened.
  records.each_history(@desk, @notice, @tag, if_unreadable: :stop, (_, past) => {
    sent.append(past.letters.filter(letter => letter.fate is not :withdrawn))
  })

  LetterCache.fill(sent)
  LetterCache.opened_among(names) else panic("they've just been read")
}

fn withdrawn_folder(desk: Office, tag: Str) -> Path { "{desk.folder}/withdrawn/{tag}" }

fn read_withdrawn(desk: Office, tag: Str) -> Set<Text> {
  Set.of(names_in(withdrawn_folder(desk, tag)))
}

fn note_withdrawn(desk: Office, tag: Str, letter: Str) {
  claim never uses files except [io.make_folders]

  io.make_folders("{withdrawn_folder(desk, tag)}/{letter}")
}

fn Notes.add_withdrawn_strays(self, past: History, found: [Copy]) {
  // Someone else's withdrawn letter is on record before its file, the only other trace, can go.
  claim if succeeds {
    every one in found {
      if one.state() is :held and every letter in past.letters { letter.name != one.letter } {
        note_withdrawn(_, @tag, one.letter) returned _
      }
    }
  }

  for one in found {
    if one.state() is :held and not past.has_letter(one.letter) {
      note_withdrawn(@desk, @tag, one.letter)
    }
  }
}

// Whether a stray has been withdrawn since the round began, which its addressee has yet to hear.
pub fn Notes.has_new_withdrawals(self) -> Bool {
  not @withdrawn.has_all(read_withdrawn(@desk, @tag))
}

// For after their addressee's listing has been saved. If one was still there, then only a copy of
// it was withdrawn, and they may yet delete it themselves.
pub fn Notes.forget_withdrawn(self, letters: [Text]) {
  claim never uses files except [io.remove]

  for letter in letters {
    io.remove("{withdrawn_folder(@desk, @tag)}/{letter}", durable: false)
  }
}
