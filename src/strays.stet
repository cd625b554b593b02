// A Maildir that changes hands can hold a letter that was opened and then marked unread again,
// which only someone else's history knows about.
import ./copies { Copy }
import ./history { History }
import ./office { Office, Snapshot }

// Each round has its own, so that it doesn't read every history again for each person.
pub shared port Memo = OpenedLetters { among, keep }

pub data OpenedLetters { names: Set<Text>? = none }  // none until they've been read

pub fn OpenedLetters.among(self, letters: [Text]) -> List<Text>? {
  names = try @names
  letters.filter(letter => names.has(letter))
}

pub fn OpenedLetters.keep(edit self, take names: Set<Text>) { @names = names }

// Of the letters that look unread and that this history doesn't expect, returns those that any
// history has as opened. Usually there are none to ask about, and it reads nothing.
pub fn opened_elsewhere(
  desk: Office,
  snapshot: Snapshot,
  past: History,
  found: [Copy],
) -> List<Text> {
  unexpected = found
    .filter(one => one.state() is :unread and not past.accounts_for(one.letter))
    .map(one => one.letter)
  if unexpected.is_empty() { return [] }
  if Memo.among(unexpected) is some(opened) { return opened }
  Memo.keep(desk.opened_letters(snapshot))
  Memo.among(unexpected) else panic("they've just been read")
}
