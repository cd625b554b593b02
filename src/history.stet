// What one person has been sent of one notice, and what became of each letter.
import json { Json }
import ./copies { Copy, State }
import ./notice { Name }

pub type Version = Int where it >= 1

pub type Fate =
  | moving  // saved before we deliver or withdraw it, in case we're killed
  | unread
  | opened
  | withdrawn  // taken back unread, or never delivered
  | deleted    // it was delivered, and was gone before we saw it opened
  | lost       // it vanished while it or its Maildir was moving, so it may never have arrived

pub data Letter {
  name: Text,
  version: Version,
  groups: List<Name>,      // the person's groups at the time, which chose its sections
  corrects: Text? = none,  // the name of the letter that it builds on, unless it's the whole notice
  fate: Fate,
}

pub data History {
  letters: List<Letter> = [],  // oldest first
  folder: Text? = none,        // the Maildir that their fates are from; early releases didn't say
}

pub History is Json { is_saved = true }

// A letter's new fate, from its last one and the state of its file, which is none if it has no
// file.
table next_fate(fate: Fate, seen: State?) -> Fate {
  :opened | _             => :opened
  _       | some(:opened) => :opened
  _       | some(:unread) => :unread
  _       | some(:held)   => :withdrawn
  :moving | none          => :lost
  :unread | none          => :deleted
  _       | none          => fate
}

pub fn has_copy(found: [Copy], letter: Str, state: State) -> Bool {
  found.any(one => one.letter == letter and one.state() == state)
}

// Of a letter's copies, the one that the reader got furthest with counts.
fn furthest_state(found: [Copy], letter: Str) -> State? {
  if has_copy(found, letter, :opened) { return :opened }
  if has_copy(found, letter, :unread) { return :unread }
  if has_copy(found, letter, :held) { :held } else { none }
}

// Returns the history with each letter's fate brought up to date from a listing of the Maildir.
pub fn History.observe(self, found: [Copy]) -> History {
  claim result.letters.size == @letters.size
  claim every index, letter in @letters {
    result.letters[index] == Letter { ..letter, fate: result.letters[index].fate }
  }

  // A letter counts as opened once a copy has been seen opened, for good, and for no other reason.
  claim every index, letter in @letters {
    (result.letters[index].fate is :opened)
      == (letter.fate is :opened or has_copy(found, letter.name, :opened))
  }

  // A letter is newly given up as deleted or lost only if it was expected, and has no file at all.
  claim every index, letter in @letters {
    if result.letters[index].fate is :deleted | :lost and result.letters[index] != letter {
      @expected().has(letter.name) and every one in found { one.letter != letter.name }
    }
  }

  // A letter counts as unread exactly when it has an unread copy, and was never seen opened.
  claim every index, letter in @letters {
    (result.letters[index].fate is :unread)
      == (has_copy(found, letter.name, :unread) and result.letters[index].fate is not :opened)
  }

  History {
    ..self,
    letters: @letters.map(letter => Letter {
      ..letter,
      fate: next_fate(letter.fate, furthest_state(found, letter.name)),
    }),
  }
}

// Returns the history for the Maildir that the staff list now gives this person. If that's a
// different one, their letters may have come along, or may have gone to someone else.
pub fn History.for_folder(self, folder: Str) -> History {
  claim result.folder is some(now) and now == folder
  claim result.letters.size == @letters.size

  // Only a fate can change, and never to or from opened.
  claim every index, letter in @letters {
    result.letters[index] == Letter { ..letter, fate: result.letters[index].fate }
      and (result.letters[index].fate is :opened) == (letter.fate is :opened)
  }

  // A letter that they may have read is never taken for one that they can't have, or they wouldn't
  // hear when it's undone.
  claim every index, letter in @letters {
    (result.letters[index].fate is :withdrawn) == (letter.fate is :withdrawn)
      and if letter.fate is :deleted | :lost { result.letters[index].fate is :deleted | :lost }
  }

  // Nobody is taken to have deleted a letter that went to another folder.
  claim if @folder is some(earlier) and earlier != folder {
    every letter in result.letters { next_fate(letter.fate, none) is not :deleted }
  } else {
    result.letters == @letters
  }

  if @folder is none or @folder == folder { return History { ..self, folder } }
  History {
    folder,
    letters: @letters.map(letter => match letter.fate {
      :unread => Letter { ..letter, fate: :moving }
      :deleted => Letter { ..letter, fate: :lost }
      else => letter
    }),
  }
}

// The letters whose absence from a listing would change their fate.
pub fn History.expected(self) -> List<Text> {
  claim every letter in @letters {
    if next_fate(letter.fate, none) != letter.fate { result.has(letter.name) }
  }

  // Nobody waits for a letter that's already accounted for.
  claim every name in result {
    any letter in @letters { letter.name == name and letter.fate is :moving | :unread }
  }

  @letters.filter(letter => letter.fate is :moving | :unread).map(letter => letter.name)
}

pub fn History.with_fate(self, name: Str, fate: Fate) -> History {
  claim result.letters.size == @letters.size
  claim every index, letter in @letters {
    result.letters[index] == if letter.name == name { Letter { ..letter, fate } } else { letter }
  }

  History {
    ..self,
    letters: @letters.map(letter => if letter.name == name {
      Letter { ..letter, fate }
    } else {
      letter
    }),
  }
}
