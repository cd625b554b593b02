import ./history { Fate }

// Each pair is the text of a section for everyone, and of one for the depot.
fn versions_of(texts: [(Str, Str)]) -> Versions {
  texts.map(((all, depot)) => {
    notice.parse("Notice: n\nSubject: s\nFrom: a@example.com\n## A\n{all}\n## B [depot]\n{depot}")
  })
}

fn sent(name: Str, version: Int, fate: Fate, corrects: Text? = none) -> Letter {
  Letter { name, version, groups: [], corrects, fate }
}

fn unread(letter: Str) -> Copy { Copy { place: :new, letter } }

// The step for someone in no group.
fn step(letters: List<Letter>, found: [Copy], texts: [(Str, Str)]) -> Step {
  next_step(History { letters }, found, versions_of(texts), [])
}

test "a newcomer gets the whole notice, once" {
  expect step([], [], [("a", "b")]) == :send(none)
  expect step([sent("x", 1, :unread)], [unread("x")], [("a", "b")]) == :rest
}

test "an unread letter is swapped for the newest version" {
  texts = [("a", "b"), each(("A", "b"), ("a", "B"))]
  expect step([sent("x", 1, :unread)], [unread("x")], texts) == :withdraw(unread("x"))
  expect step([sent("x", 1, :withdrawn)], [], texts) == :send(none)
}

test "an opened letter is corrected, but only if that person's sections changed" {
  first = sent("x", 1, :opened)
  expect step([first], [], [("a", "b"), ("A", "b")]) == :send(first)
  expect step([first], [], [("a", "b"), ("a", "B")]) == :rest
}

test "an unread correction is withdrawn with no replacement when the change is undone" {
  texts = [("a", "b"), ("A", "b"), ("a", "b")]
  first = sent("x", 1, :opened)
  expect step([first, sent("y", 2, :unread, "x")], [unread("y")], texts) == :withdraw(unread("y"))
  expect step([first, sent("y", 2, :withdrawn, "x")], [], texts) == :rest
}

test "a letter that's marked unread again is left alone" {
  first = sent("x", 1, :opened)
  expect step([first], [unread("x")], [("a", "b"), ("A", "b")]) == :send(first)
}

test "no correction builds on a letter that may not have been read" {
  expect step([sent("x", 1, :deleted)], [], [("a", "b"), ("A", "b")]) == :send(none)
  expect step([sent("x", 1, :deleted)], [], [("a", "b")]) == :rest
  expect step([sent("x", 1, :lost)], [], [("a", "b")]) == :send(none)
}

test "an unread letter that the history doesn't have is withdrawn" {
  expect step([], [unread("x")], [("a", "b")]) == :withdraw(unread("x"))
}

test "joining a group brings a correction" {
  first = sent("x", 1, :opened)
  versions = versions_of([("a", "b")])
  expect next_step(History { letters: [first] }, [], versions, ["depot"]) == :send(first)
}
