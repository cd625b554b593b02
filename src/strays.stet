// A Maildir can hold other people's letters. What one visit does with them, or sees of them, is
// passed on here to the visits that need to know.
import ./copies { Copy }
import ./history { Hearsay, History, Letter }
import ./maildir { Maildir }
import ./office { Office, Snapshot }

// Each round has its own, so that it doesn't read every history again for each person.
pub shared port Memo = OpenedLetters { among, keep }

pub data OpenedLetters { by_id: Map<Text, Letter>? = none }  // none until they've been read

// A file whose time was renamed looks like a letter that no history has. It's kept as opened too.
pub fn OpenedLetters.among(self, names: [Text]) -> List<Text>? {
  by_id = try @by_id
  names.filter(name => {
    by_id.get(copies.id_of(name)) is some(sent) and (sent.fate is :opened or sent.name != name)
  })
}

pub fn OpenedLetters.keep(edit self, letters: [Letter]) {
  @by_id = Map.of(letters, letter => ("{copies.id_of(letter.name)}", letter))
}

// Notes the other people's letters here that are opened, or have been withdrawn. Returns what other
// visits found.
pub fn compare_notes(
  desk: Office,
  snapshot: Snapshot,
  past: History,
  found: [Copy],
  maildir: Maildir,
) -> Hearsay {
  claim if succeeds { note_withdrawals(_, _, past, found) returned _ }

  // This person hears of each letter of theirs that was withdrawn for someone else, and no other.
  claim if succeeds {
    every name: Text {
      result.withdrawn.has(name)
        == (snapshot.withdrawals.has(name) and any letter in past.letters { letter.name == name })
    }
  }

  note_withdrawals(desk, snapshot, past, found)
  foreign = found.filter(one => not past.has_letter(one.letter))
  var opened = copy snapshot.unplaced_strays
  for alias in maildir.aliases() {
    noted = Set.of(desk.strays_in(alias))
    for one in foreign {
      if one.state() is :opened and not noted.has(one.letter) { desk.note_stray(alias, one.letter) }
    }

    opened.add_all(noted)
  }

  unread = found.filter(one => one.state() is :unread).map(one => one.letter)
  unexpected = unread.filter(letter => not past.accounts_for(letter))
  Hearsay {
    opened: opened.keys() + opened_by_owner(desk, snapshot, unexpected),
    withdrawn: past.letters
      .map(letter => letter.name)
      .filter(name => snapshot.withdrawals.has(name)),
  }
}

fn note_withdrawals(desk: Office, snapshot: Snapshot, past: History, found: [Copy]) {
  // Someone else's withdrawn letter is on record before its file, the only other trace, can go.
  claim if succeeds {
    every one in found {
      if one.state() is :held and every letter in past.letters { letter.name != one.letter } {
        Office.note_withdrawal(_, snapshot.tag, one.letter) returned _
      }
    }
  }

  for one in found {
    if one.state() is :held and not past.has_letter(one.letter) {
      desk.note_withdrawal(snapshot.tag, one.letter)
    }
  }
}

// Usually there's no letter to ask about, and no history is read.
fn opened_by_owner(desk: Office, snapshot: Snapshot, letters: [Text]) -> List<Text> {
  if letters.is_empty() { return [] }
  if Memo.among(letters) is some(opened) { return opened }
  Memo.keep(desk.standing_letters(snapshot))
  Memo.among(letters) else panic("they've just been read")
}
