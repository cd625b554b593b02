// What one person has been sent of one notice, and what became of each letter.
import json { Json }
import ./copies { Copy, State }
import ./notice { Name }

pub type Version = Int where it >= 1

pub type Fate =
  | sending  // saved before we deliver it, in case we're killed
  | unsent   // its sender stopped before it was delivered
  | moving   // saved before we withdraw it; early releases saved this for `sending` too
  | unread
  | opened
  | withdrawn  // taken back unread; early releases saved this for `unsent` too
  | deleted    // it was delivered, and was gone before we saw it opened
  | lost       // it's gone, and that may not be its reader's doing, so they may never have had it

// Why an opened letter doesn't count since its person's folder changed. It keeps its fate, so that
// it's never withdrawn if it turns up.
pub type Absence =
  | sought       // their new folder has yet to be listed
  | left_behind  // it wasn't there
  | left_last    // it wasn't there, and was the last that they'd opened

// Why a letter was sent, if its person needed no delivery.
pub type Reminder =
  | of_unread         // it took the place of an unread letter
  | of_deleted(Text)  // the letter of this name had been deleted

pub data Letter {
  name: Text,
  version: Version,
  groups: List<Name>,      // the person's groups at the time, which chose its sections
  corrects: Text? = none,  // the name of the letter that it builds on, unless it's the whole notice
  fate: Fate,
  absence: Absence? = none,
  reminder: Reminder? = none,
  is_resent: Bool = false,  // it's a fresh copy of the whole notice, which `resend` was asked for
}

pub fn Letter.counts_as_opened(self) -> Bool { @fate is :opened and @absence is none }

// Whether it reached its person's folder, or may have.
pub fn Letter.has_arrived(self) -> Bool { @fate is not (:sending | :unsent) }

// Whether they differ only in what became of them.
spec fn Letter.is_same_as(self, other: Letter) -> Bool {
  self == Letter { ..other, fate: @fate, absence: @absence }
}

pub data History {
  letters: List<Letter> = [],  // oldest first
  folder: Text? = none,  // the Maildir that their fates are from; early releases didn't say
  opened_strays: List<Text> = [],  // other people's letters that were seen opened in their Maildir
  counted_from: Size = 0,  // how many letters there were when the count of reminders last started
}

pub History is Json {
  is_saved = true
  opened_strays as "strays"
}

// A letter's new fate, from its last one and the state of its file, which is none if it has no
// file. It's doubted if there's reason to think that its reader isn't why it would be missing.
table next_fate(fate: Fate, seen: State?, is_doubted: Bool = false) -> Fate {
  :opened             | _             | _     => :opened
  _                   | some(:opened) | _     => :opened
  _                   | some(:unread) | _     => :unread
  :sending or :unsent | some(:held)   | _     => :unsent
  _                   | some(:held)   | _     => :withdrawn
  :sending or :moving | none          | _     => :lost
  :unread or :deleted | none          | true  => :lost
  :unread or :deleted | none          | false => :deleted
  _                   | none          | _     => fate
}

// A letter's new absence, once its person's folder has been listed.
table next_absence(absence: Absence?, is_there: Bool, is_last: Bool) -> Absence? {
  _             | true  | _     => none
  some(:sought) | false | true  => :left_last
  some(:sought) | false | false => :left_behind
  _             | false | _     => absence
}

pub fn has_copy(found: [Copy], letter: Str, state: State) -> Bool {
  found.any(one => one.letter == letter and one.state() == state)
}

// The letters in a listing that count as opened there, even if they've been marked unread again.
fn opened_in(found: [Copy], elsewhere: Hearsay) -> List<Text> {
  claim every name: Text {
    result.has(name)
      == (has_copy(found, name, :opened)
        or (has_copy(found, name, :unread) and elsewhere.opened.has(name)))
  }

  found
    .filter(one => {
      one.state() is :opened or (one.state() is :unread and elsewhere.opened.has(one.letter))
    })
    .map(one => one.letter)
}

// Of a letter's copies, the one that the reader got furthest with counts.
fn furthest_state(found: [Copy], opened: [Text], letter: Str) -> State? {
  if opened.has(letter) { return :opened }
  if has_copy(found, letter, :unread) { return :unread }
  if has_copy(found, letter, :held) { :held } else { none }
}

// What other people's turns found, by the letters' names. hearsay.stet says how that's recorded.
pub data Hearsay {
  opened: List<Text> = [],     // these count as opened in this Maildir
  withdrawn: List<Text> = [],  // these are this person's, and were withdrawn for someone else
}

// Returns the history with each letter's fate brought up to date from a listing of the Maildir.
pub fn History.observe(self, found: [Copy], elsewhere: Hearsay = Hearsay {}) -> History {
  claim result.letters.size == @letters.size
  claim every index, letter in @letters { result.letters[index].is_same_as(letter) }

  // A letter is marked as opened once a copy has been seen opened, for good, and for no other
  // reason.
  claim every index, letter in @letters {
    (result.letters[index].fate is :opened)
      == (letter.fate is :opened
        or has_copy(found, letter.name, :opened)
        or (has_copy(found, letter.name, :unread) and elsewhere.opened.has(letter.name)))
  }

  // Whoever a letter was for, it's never forgotten that it was opened.
  claim every name in @opened_strays { result.opened_strays.has(name) }
  claim every one in found {
    if one.state() is :opened or (one.state() is :unread and elsewhere.opened.has(one.letter)) {
      result.knows_opened(one.letter)
    }
  }

  // An opened letter counts if the reader can see it, whatever its flags, or if it counted before.
  claim every index, letter in @letters {
    result.letters[index].counts_as_opened()
      == (letter.counts_as_opened()
        or (result.letters[index].fate is :opened
          and any one in found { one.letter == letter.name and one.place is not :tmp }))
  }

  // A letter is newly left behind only if it was expected. One listing settles that.
  claim every index, letter in @letters {
    result.letters[index].absence is not some(:sought)
      and if result.letters[index].absence is not none
          and result.letters[index].absence != letter.absence {
            @expected().has(letter.name)
          }
  }

  // A letter is newly given up as deleted or lost only if it was expected, and has no file at all.
  // One that was already taken for deleted needn't be expected.
  claim every index, letter in @letters {
    if result.letters[index].fate is :deleted | :lost
        and result.letters[index].fate != letter.fate {
      (@expected().has(letter.name) or letter.fate is :deleted)
        and every one in found { one.letter != letter.name }
    }
  }

  // Nobody who has an unread message is said to have deleted their latest, or they'd lose the one
  // and get no other.
  claim if any one in found {
    one.state() is :unread and not result.knows_opened(one.letter)
  } {
    every index, letter in result.letters {
      letter.fate is not :deleted
        or elsewhere.opened.has(letter.name)
        or any later in result.letters[index + 1..] { later.fate is not (:withdrawn | :unsent) }
    }
  }

  // Nor is anyone said to have deleted a letter that a sender withdrew.
  claim every index, letter in @letters {
    if letter.fate is :moving | :withdrawn or elsewhere.withdrawn.has(letter.name) {
      result.letters[index].fate is not :deleted
    }
  }

  // With nothing unread, and nothing withdrawn for someone else, a missing letter was deleted.
  claim if elsewhere.withdrawn.is_empty() and every one in found { one.state() is not :unread } {
    every index, letter in @letters {
      if letter.fate is :unread | :deleted and every one in found { one.letter != letter.name } {
        result.letters[index].fate is :deleted
      }
    }
  }

  // A letter counts as unread exactly when it has an unread copy, and was never seen opened.
  claim every index, letter in @letters {
    (result.letters[index].fate is :unread)
      == (has_copy(found, letter.name, :unread) and result.letters[index].fate is not :opened)
  }

  // A letter is taken never to have arrived only if it's found in tmp/ before it's seen elsewhere.
  claim every index, letter in @letters {
    if result.letters[index].fate is :sending | :unsent {
      letter.fate is :unsent or (letter.fate is :sending and has_copy(found, letter.name, :held))
    }
  }

  // The count of reminders starts again exactly when a letter is first seen opened.
  claim result.counted_from
    == if any index, letter in @letters {
      letter.fate is not :opened and result.letters[index].fate is :opened
    } {
      @letters.size
    } else {
      @counted_from
    }

  opened = opened_in(found, elsewhere)
  doubted = @doubted(found, opened, elsewhere)
  last_opened = @letters.last_where(letter => letter.fate is :opened or opened.has(letter.name))
  has_opened_one = @letters.any(letter => letter.fate is not :opened and opened.has(letter.name))
  new_strays = opened.filter(name => not @has_letter(name) and not @opened_strays.has(name))
  History {
    ..self,
    opened_strays: @opened_strays + new_strays,
    counted_from: if has_opened_one { @letters.size } else { @counted_from },
    letters: @letters.map(letter => {
      seen = furthest_state(found, opened, letter.name)
      is_there = seen is some(:opened | :unread)
      Letter {
        ..letter,
        fate: next_fate(letter.fate, seen, doubted.has(letter.name)),
        absence: next_absence(letter.absence, is_there, letter.name == last_opened?.name),
      }
    }),
  }
}

// Whether a letter left tmp/, and wasn't withdrawn on its own person's turn.
fn can_be_latest(letter: Letter, found: [Copy], opened: [Text]) -> Bool {
  next_fate(letter.fate, furthest_state(found, opened, letter.name)) is not (:withdrawn | :unsent)
}

// The letters that aren't taken for deleted if they're missing. One that was withdrawn for someone
// else is among them. So is the latest, if the staff list may have been wrong, or the mail or the
// office put back. The sign of that is such a withdrawal, or an unread letter in the listing.
fn History.doubted(self, found: [Copy], opened: [Text], elsewhere: Hearsay) -> List<Text> {
  claim every name in elsewhere.withdrawn { result.has(name) }

  // It takes a withdrawal or an unread letter to cast any doubt.
  claim if elsewhere.withdrawn.is_empty() and every one in found { one.state() is not :unread } {
    result.is_empty()
  }

  // An unread letter is always enough for the latest, unless that was seen opened here.
  claim if any one in found {
    one.state() is :unread and not opened.has(one.letter) and not @knows_opened(one.letter)
  } {
    every index, letter in @letters {
      result.has(letter.name)
        or elsewhere.opened.has(letter.name)
        or not can_be_latest(letter, found, opened)
        or any later in index + 1..@letters.size { can_be_latest(@letters[later], found, opened) }
    }
  }

  has_sign = not elsewhere.withdrawn.is_empty() or found.any(one => {
    one.state() is :unread and not opened.has(one.letter) and not @knows_opened(one.letter)
  })

  latest = @letters.last_where(letter => can_be_latest(letter, found, opened))
  if has_sign and latest is some(last) and not elsewhere.opened.has(last.name) {
    elsewhere.withdrawn + [last.name]
  } else {
    elsewhere.withdrawn
  }
}

// Returns the history for the Maildir that the staff list now gives this person. If that's a
// different one, their letters may have come along, or may have gone to someone else.
pub fn History.for_folder(self, folder: Str) -> History {
  claim result.folder is some(now) and now == folder
  claim result.opened_strays == @opened_strays
  claim result.letters.size == @letters.size

  // Only what became of a letter can change, and never to or from opened.
  claim every index, letter in @letters {
    result.letters[index].is_same_as(letter)
      and (result.letters[index].fate is :opened) == (letter.fate is :opened)
  }

  // A letter that they may have read is never taken for one that they can't have, or they wouldn't
  // hear when it's undone.
  claim every index, letter in @letters {
    (result.letters[index].fate is :withdrawn) == (letter.fate is :withdrawn)
      and (result.letters[index].fate is :unsent) == (letter.fate is :unsent)
      and if letter.fate is :deleted | :lost { result.letters[index].fate is :deleted | :lost }
  }

  // Nobody is taken to have opened or deleted a letter that went to another folder.
  claim if @folder is some(earlier) and earlier != folder {
    every letter in result.letters {
      not letter.counts_as_opened() and next_fate(letter.fate, none) is not :deleted
    }
  } else {
    result.letters == @letters
  }

  // The count of reminders starts again in another folder, and only there.
  claim if @folder is some(earlier) and earlier != folder {
    result.counted_from == @letters.size
  } else {
    result.counted_from == @counted_from
  }

  if @folder is none or @folder == folder { return History { ..self, folder } }
  History {
    ..self,
    folder,
    counted_from: @letters.size,
    letters: @letters.map(letter => match letter.fate {
      :unread => Letter { ..letter, fate: :moving }
      :deleted => Letter { ..letter, fate: :lost }
      :opened if letter.absence is none => Letter { ..letter, absence: :sought }
      else => letter
    }),
  }
}

// The letters whose absence from a listing would change what's known of them.
pub fn History.expected(self) -> List<Text> {
  claim every letter in @letters {
    if next_fate(letter.fate, none) != letter.fate or letter.absence is some(:sought) {
      result.has(letter.name)
    }
  }

  // Nobody waits for a letter that's already accounted for.
  claim every name in result {
    any letter in @letters {
      letter.name == name
        and (letter.fate is :sending | :moving | :unread or letter.absence is some(:sought))
    }
  }

  @letters
    .filter(
      letter => letter.fate is :sending | :moving | :unread or letter.absence is some(:sought)
    )
    .map(letter => letter.name)
}

pub fn History.has_letter(self, name: Str) -> Bool { @letters.any(letter => letter.name == name) }

pub fn History.knows_opened(self, name: Str) -> Bool {
  @opened_strays.has(name) or @letters.any(letter => letter.name == name and letter.fate is :opened)
}

// Whether it's no surprise to find this letter in the person's Maildir.
pub fn History.accounts_for(self, name: Str) -> Bool {
  @knows_opened(name) or @expected().has(name)
}

// The reminders that have reached this person since the count last started.
pub fn History.reminder_count(self) -> Int {
  // One counts whatever became of it, unless it never left tmp/.
  claim result == @letters[@counted_from..].count(letter => {
    letter.reminder is not none
      and letter.fate is :moving | :unread | :opened | :withdrawn | :deleted | :lost
  })

  @letters[@counted_from..].count(letter => letter.reminder is not none and letter.has_arrived())
}

pub fn History.with_fate(self, name: Str, fate: Fate) -> History {
  claim result.letters.size == @letters.size and result.counted_from == @counted_from
  claim every index, letter in @letters {
    result.letters[index] == if letter.name == name { Letter { ..letter, fate } } else { letter }
  }

  History {
    ..self,
    letters: @letters.map(letter => if letter.name == name {
      Letter { ..letter, fate }
    } else {
      letter
    }),
  }
}
