// Decides the next thing to do in one person's Maildir. It touches no file.
import ./changes
import ./copies { Copy }
import ./history { History, Letter, has_copy }
import ./notice { Name, Notice, View }

// Every version of a notice, oldest first.
pub type Versions = List<Notice> where it.size >= 1

pub fn newest(versions: Versions) -> read Notice {
  claim result == versions.last()

  versions[versions.size - 1]
}

// What a section said in a letter's version, if it was meant for the groups that the letter went
// to.
pub spec fn text_for(letter: Letter, versions: Versions, heading: Text) -> Text? {
  section = try versions.get(letter.version - 1)?.sections.get(heading)
  if notice.is_meant_for(section, letter.groups) { section.text } else { none }
}

// The sections that a letter's reader knows, once they've read it and those that it builds on.
pub fn view_after(letter: Letter, versions: Versions) -> View {
  claim every heading: Text { result.get(heading) == text_for(letter, versions, heading) }

  versions[letter.version - 1].view(letter.groups)
}

// What the last of these letters to mention a section said of it. A whole notice speaks for every
// section, and a correction only for those that differ from its base's.
pub spec fn last_told(letters: [Letter], versions: Versions, heading: Text) -> Text? {
  letter = letters.last() else return none
  earlier = letters[..letters.size - 1]
  text = text_for(letter, versions, heading)
  base = earlier.last_where(other => other.name == letter.corrects) else return text
  if text_for(base, versions, heading) == text {
    last_told(earlier, versions, heading)
  } else {
    text
  }
}

fn may_be_read(letter: Letter) -> Bool { letter.fate is :opened | :deleted | :lost }

// The latest letter that the person has read, or may have.
pub fn last_read(past: History) -> Letter? {
  claim every index, letter in past.letters {
    if letter.fate is :opened | :deleted | :lost {
      any later in index..past.letters.size { result == past.letters[later] }
    }
  }

  claim if result is some(last) {
    past.letters.has(last)
      and last.fate is not (:sending | :unsent | :moving | :unread | :withdrawn)
  }

  past.letters.last_where(letter => may_be_read(letter))
}

fn since_last_read(past: History) -> [Letter] {
  past.letters[(past.letters.find_last_where(letter => may_be_read(letter)) else -1) + 1..]
}

// A copy that the person has yet to open. One that they've marked unread again isn't waiting.
pub fn is_waiting(one: Copy, found: [Copy], past: History) -> Bool {
  claim result
    == (one.state() is :unread
      and (every other in found { other.letter != one.letter or other.state() is not :opened })
      and (every letter in past.letters { letter.name != one.letter or letter.fate is not :opened })
      and not past.opened_strays.has(one.letter))

  one.state() is :unread
    and not has_copy(found, one.letter, :opened)
    and not past.knows_opened(one.letter)
}

// Whether someone may never have had a letter, or the one that it corrects. That one can be found
// missing while its correction is unread, and opening the correction doesn't make up for it.
pub fn is_in_doubt(letter: Letter, past: History) -> Bool {
  letter.fate is :lost
    or letter.absence is not none
    or past.letters.any(base => base.name == letter.corrects and base.absence is some(:left_last))
}

// Whether reading these letters in order leaves someone believing other than the last one supposes.
fn is_out_of_step(letters: [Letter], versions: Versions) -> Bool {
  claim result
    == (letters.last() is some(last) and any heading: Text {
      last_told(letters, versions, heading) != text_for(last, versions, heading)
    })

  var beliefs: View? = none  // none while they're in step, which they nearly always are
  for at, letter in letters {
    invariant if at == 0 {
      beliefs is none
    } else {
      every heading: Text {
        last_told(letters[..at], versions, heading) == match beliefs {
          none => text_for(letters[at - 1], versions, heading)
          some(believed) => believed.get(heading)
        }
      }
    }

    invariant if beliefs is some(believed) {
      at > 0 and any heading: Text {
        believed.get(heading) != text_for(letters[at - 1], versions, heading)
      }
    }

    base = letters[..at].last_where(other => other.name == letter.corrects) else {
      beliefs = none
      continue
    }

    if beliefs is none and base == letters[at - 1] { continue }
    supposed = view_after(letter, versions)
    believed = changes.applied_to(
      beliefs else view_after(letters[at - 1], versions),
      changes.between(view_after(base, versions), supposed),
    )
    beliefs = if believed == supposed { none } else { believed }
  }

  beliefs is not none
}

// Whether a letter turned up opened behind later opened ones, which leave something in it
// uncorrected. A whole notice settles that, even if it's deleted.
pub fn is_misled(past: History, versions: Versions) -> Bool {
  claim if not result and last_read(past) is some(last) and last.fate is :opened {
    every heading: Text {
      last_told(past.letters.filter(letter => letter.fate is :opened), versions, heading)
        == text_for(last, versions, heading)
    }
  }

  last_read(past)?.corrects is not none
    and is_out_of_step(past.letters.filter(letter => letter.fate is :opened), versions)
}

// Whether the notice was resent to someone, and they've read or deleted no letter since.
pub fn was_resent(past: History) -> Bool {
  claim result == any index, letter in past.letters {
    letter.is_resent
      and letter.fate is :moving | :unread | :withdrawn
      and every later in index..past.letters.size {
        past.letters[later].fate is not (:opened | :deleted | :lost)
      }
  }

  since_last_read(past).any(letter => letter.is_resent and letter.has_arrived())
}

// Whether someone was reminded after deleting a letter, and has read or deleted none since. If the
// deleted one turns up opened, they didn't need the reminder.
pub fn was_reminded_after_deleting(past: History) -> Bool {
  claim result == any index, letter in past.letters {
    letter.reminder is some(:of_deleted(deleted))
      and not past.knows_opened(deleted)
      and letter.fate is :moving | :unread | :withdrawn
      and every later in index..past.letters.size {
        past.letters[later].fate is not (:opened | :deleted | :lost)
      }
  }

  since_last_read(past).any(letter => {
    letter.reminder is some(:of_deleted(deleted))
      and letter.has_arrived()
      and not past.knows_opened(deleted)
  })
}

pub spec fn is_owed_whole(past: History) -> Bool {
  was_resent(past) or was_reminded_after_deleting(past)
}

pub type Need = nothing | whole | correction(to: Letter)

// What the person needs to read, leaving aside any letter that's waiting for them.
pub fn need(past: History, versions: Versions, groups: [Name]) -> Need {
  // A correction builds on the last letter, only if that was surely opened and is out of date.
  claim if result is :correction(base) {
    last_read(past) == base
      and base.counts_as_opened()
      and view_after(base, versions) != newest(versions).view(groups)
  }

  // Someone who opened the last letter is sent the whole notice again exactly when that letter, or
  // the one that they'd last opened before it came, was left in another folder, or they're owed
  // it after a reminder or a resend, or an earlier letter has misled them.
  claim if last_read(past) is some(last) and last.fate is :opened {
    (result is :whole)
      == (last.absence is not none
        or is_owed_whole(past)
        or is_misled(past, versions)
        or any base in past.letters {
          base.name == last.corrects and base.absence is some(:left_last)
        })
  }

  // Someone who's owed a fresh copy gets neither a correction nor silence.
  claim if was_resent(past) { result is :whole }

  // Someone needs nothing exactly when they've already had all that applies to them.
  claim (result is :nothing) == match last_read(past) {
    none => newest(versions).view(groups).is_empty() and not was_resent(past)
    some(last) => not is_in_doubt(last, past)
      and not is_owed_whole(past)
      and not is_misled(past, versions)
      and view_after(last, versions) == newest(versions).view(groups)
  }

  // A fresh copy is owed even to someone who has read nothing, and has no section. A reminder
  // isn't.
  if was_resent(past) { return :whole }
  wanted = newest(versions).view(groups)
  last = last_read(past) else return if wanted.is_empty() { :nothing } else { :whole }
  if is_in_doubt(last, past) or was_reminded_after_deleting(past) or is_misled(past, versions) {
    return :whole
  }

  if view_after(last, versions) == wanted { return :nothing }
  if last.fate is :opened { :correction(last) } else { :whole }
}

// Whether a letter is the one that would be sent now.
fn is_current(letter: Letter, needed: Need, versions: Versions, groups: [Name]) -> Bool {
  has_right_base = match needed {
    :nothing => false
    :whole => letter.corrects is none
    :correction(base) => letter.corrects == base.name
  }

  has_right_base
    and letter.version == versions.size
    and view_after(letter, versions) == newest(versions).view(groups)
}

pub type Step = withdraw(Copy) | send(corrects: Letter?) | rest

// `past` has to have observed `found`.
pub fn next_step(past: History, found: [Copy], versions: Versions, groups: [Name]) -> Step {
  // Nothing is withdrawn that the listing or the history shows was opened.
  claim if result is :withdraw(taken) {
    found.has(taken)
      and taken.state() is :unread
      and (every one in found { one.letter != taken.letter or one.state() is not :opened })
      and (every letter in past.letters {
        letter.name != taken.letter or letter.fate is not :opened
      })
      and not past.opened_strays.has(taken.letter)
  }

  // A letter is sent only when none is waiting, and it's the one that the person needs.
  claim if result is :send(corrects) {
    (every one in found { not is_waiting(one, found, past) }) and match corrects {
      none => need(past, versions, groups) is :whole
      some(base) => need(past, versions, groups) == :correction(base)
    }
  }

  // At rest, at most one letter is waiting.
  claim if result is :rest {
    every one in found {
      every other in found {
        if is_waiting(one, found, past) and is_waiting(other, found, past) {
          one.letter == other.letter
        }
      }
    }
  }

  // At rest, a waiting letter leads from what the person has read to the newest version.
  claim if result is :rest {
    every one in found {
      if is_waiting(one, found, past) {
        any letter in past.letters {
          letter.name == one.letter
            and letter.version == versions.size
            and view_after(letter, versions) == newest(versions).view(groups)
            and (letter.corrects is none or letter.corrects == last_read(past)?.name)
            and (letter.corrects is none) == (need(past, versions, groups) is :whole)
        }
      }
    }
  }

  // At rest, a letter is waiting exactly when the person needs one.
  claim if result is :rest {
    (any one in found { is_waiting(one, found, past) })
      == (need(past, versions, groups) is not :nothing)
  }

  needed = need(past, versions, groups)
  waiting = found.filter(one => is_waiting(one, found, past))

  // A letter that turns up behind a later one isn't kept, since opening it wouldn't count as last.
  newer = since_last_read(past)
  kept = newer.last_where(letter => {
    waiting.any(one => one.letter == letter.name) and is_current(letter, needed, versions, groups)
  })

  // Strays and older letters are withdrawn before the newer ones. Say that Ann deleted A, and has
  // both B and a stray waiting. If B went first, the next listing would show A as her latest, and
  // missing, beside an unread letter. `History.observe` would then doubt that she deleted A, and
  // she'd be sent the notice even if she needed nothing.
  stray_or_older = waiting.first_where(one => not newer.any(letter => letter.name == one.letter))
  if stray_or_older is some(stale) { return :withdraw(stale) }
  if waiting.first_where(one => one.letter != kept?.name) is some(stale) { return :withdraw(stale) }

  if kept is not none { return :rest }
  match needed {
    :nothing => :rest
    :whole => :send(none)
    :correction(base) => :send(base)
  }
}

pub type ResendStep = withdraw(Copy) | send

// The next step toward a fresh copy, which takes the place of whatever is waiting.
pub fn next_resend_step(past: History, found: [Copy]) -> ResendStep {
  // It withdraws only what's waiting, and sends once nothing is.
  claim match result {
    :withdraw(taken) => found.has(taken) and is_waiting(taken, found, past)
    :send => every one in found { not is_waiting(one, found, past) }
  }

  stale = found.first_where(one => is_waiting(one, found, past)) else return :send
  :withdraw(stale)
}
