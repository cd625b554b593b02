// A Maildir that changes hands can hold a letter that was opened and then marked unread again,
// which only someone else's visit has seen.
import ./copies { Copy }
import ./history { History, Letter }
import ./maildir { Maildir }
import ./office { Office, Snapshot }

// Each round has its own, so that it doesn't read every history again for each person.
pub shared port Memo = OpenedLetters { among, keep }

pub data OpenedLetters { by_id: Map<Text, Letter>? = none }  // none until they've been read

// A file whose time was renamed looks like a letter that no history has. It's kept as opened too.
pub fn OpenedLetters.among(self, names: [Text]) -> List<Text>? {
  by_id = try @by_id
  names.filter(name => {
    by_id.get(copies.id_of(name)) is some(sent) and (sent.fate is :opened or sent.name != name)
  })
}

pub fn OpenedLetters.keep(edit self, letters: [Letter]) {
  @by_id = Map.of(letters, letter => ("{copies.id_of(letter.name)}", letter))
}

// Notes the opened letters here that are someone else's. Returns those that other visits saw
// opened, either in this Maildir or in their own person's.
pub fn compare_notes(
  desk: Office,
  snapshot: Snapshot,
  past: History,
  found: [Copy],
  maildir: Maildir,
) -> List<Text> {
  foreign = found.filter(one => not past.letters.any(letter => letter.name == one.letter))
  var opened = copy snapshot.unplaced_strays
  for alias in maildir.aliases() {
    noted = Set.of(desk.strays_in(alias))
    for one in foreign {
      if one.state() is :opened and not noted.has(one.letter) { desk.note_stray(alias, one.letter) }
    }

    opened.add_all(noted)
  }

  unread = found.filter(one => one.state() is :unread).map(one => one.letter)
  opened.keys()
    + opened_by_owner(desk, snapshot, unread.filter(letter => not past.accounts_for(letter)))
}

// Usually there's no letter to ask about, and no history is read.
fn opened_by_owner(desk: Office, snapshot: Snapshot, letters: [Text]) -> List<Text> {
  if letters.is_empty() { return [] }
  if Memo.among(letters) is some(opened) { return opened }
  Memo.keep(desk.all_letters(snapshot))
  Memo.among(letters) else panic("they've just been read")
}
