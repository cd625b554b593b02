// What changed between the sections that a person has read and those that apply to them now.
import ./notice { View }

pub type Change = added(now: Text) | reworded(was: Text, now: Text) | dropped

// The changes by heading: new and reworded sections in the notice's order, and then dropped ones.
pub type Changes = Map<Text, Change>

// What a person believes that a section says, once they've read a change to it or none.
pub spec fn after_reading(known: Text?, change: Change?) -> Text? {
  match change {
    none => known
    some(:added(now)) | some(:reworded(_, now)) => now
    some(:dropped) => none
  }
}

pub fn between(known: View, newest: View) -> Changes {
  // The changes take a person from what they know to exactly the newest sections.
  claim every heading: Text {
    after_reading(known.get(heading), result.get(heading)) == newest.get(heading)
  }

  // None is needless.
  claim every heading: Text {
    result.has(heading) == (known.get(heading) != newest.get(heading))
  }

  // The only old text that they quote is what the person has read.
  claim every heading: Text {
    if result.get(heading) is some(:reworded(was, _)) { known.get(heading) == was }
  }

  // A section is called new only if they didn't have it.
  claim every heading: Text {
    if result.get(heading) is some(:added(_)) { not known.has(heading) }
  }

  var changes = Changes()
  for heading, now in newest {
    invariant every done: Text {
      if newest.has(done) and not _rest.has(done) and known.get(done) != newest.get(done) {
        changes.has(done) and after_reading(known.get(done), changes.get(done)) == newest.get(done)
      } else {
        not changes.has(done)
      }
    }

    match known.get(heading) {
      none => changes[heading] = :added(now)
      some(was) => if was != now { changes[heading] = :reworded(was, now) }
    }
  }

  for heading, _ in known {
    invariant every done: Text {
      if (newest.has(done) or not _rest.has(done)) and known.get(done) != newest.get(done) {
        changes.has(done) and after_reading(known.get(done), changes.get(done)) == newest.get(done)
      } else {
        not changes.has(done)
      }
    }

    if not newest.has(heading) { changes[heading] = :dropped }
  }

  changes
}

// What a person believes once they've read some changes, whatever those took them to know.
pub fn applied_to(known: View, changes: Changes) -> View {
  claim every heading: Text {
    result.get(heading) == after_reading(known.get(heading), changes.get(heading))
  }

  var beliefs = copy known
  for heading, change in changes {
    match change {
      :added(now) | :reworded(_, now) => beliefs[heading] = now
      :dropped => _ = beliefs.swap_remove(heading)
    }
  }

  beliefs
}

test "only the sections that differ are listed" {
  known: View = Map.of_pairs([("Gone", "g"), ("Same", "s"), ("Pay", "10")])
  newest: View = Map.of_pairs([("New", "n"), ("Pay", "12"), ("Same", "s")])
  changes = between(known, newest)
  expect changes.keys() == ["New", "Pay", "Gone"]
  expect changes.values() == [:added("n"), :reworded("10", "12"), :dropped]
}

test "moving a section isn't a change" {
  known: View = Map.of_pairs([("A", "a"), ("B", "b")])
  expect between(known, Map.of_pairs([("B", "b"), ("A", "a")])).is_empty()
}
